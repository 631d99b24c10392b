// A recipe's steps, which are the same in the original and on its cards.
import ../../share/recipe { steps_of }

pub view Steps(method: Str) {
  <ol class="steps">
    for at, step in steps_of(method) key at { <li>{step}</li> }
  </ol>
}
