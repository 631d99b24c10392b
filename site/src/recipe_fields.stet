// The fields of a recipe, for both writing one and editing it.
import editing { Draft }
import icons { Icon }
import extra/sortable { Sortable }
import ../../share/recipe { Course, Ingredient, max_ingredients, RecipeDetails }
import ../../share/vessel { Vessel }
import ./layout { Field }

pub view RecipeFields(edit details: Draft<RecipeDetails>, vessels: [Vessel]) {
  <div class="basics">
    <Field label="Name of the dish" value={edit @details.title} required/>
    <label>
      "Course"
      <select value={edit @details.course}>
        for course in Course.all { <option value={course.name}>{course.label}</option> }
      </select>
    </label>
    <Field label="Riders it feeds" inputmode="numeric" value={edit @details.serves} required/>
  </div>
  <Field label="A few words about it" value={edit @details.about}/>
  <hgroup>
    <h2>"Ingredients"</h2>
    <p class="muted">
      "Amounts can be fractions, such as 1 1/2. Choose no vessel for things that you count, and leave the amount blank for “to taste”. Whatever is measured into the pot counts toward the potfuls."
    </p>
  </hgroup>
  <IngredientRows ingredients={edit @details.ingredients} vessels={vessels}/>
  <div>
    <label>
      "Steps"
      <textarea rows="5" aria-label="Steps" value={edit @details.method}></textarea>
      <small>
        "Put one on each line. Leave amounts out of them, since only the ingredients are converted."
      </small>
    </label>
  </div>
}

// Where an ingredient is in the draft.
data Place { id: Int, at: Size }

view IngredientRows(edit ingredients: Draft<List<Ingredient>>, vessels: [Vessel]) {
  live places =
    List.filled_by(@ingredients.size, at => Place { id: @ingredients[at].id.value() else at, at })

  fn add() {
    // Two people's edits are matched up by this id, so it mustn't be one that was used before.
    @ingredients.add().id.set(Random.below(1 << 50))
    Window.focus("ingredient-{@ingredients.size - 1}")
  }

  <Sortable
    items={@places}
    id={place => place.id}
    name={place => "ingredient {place.at + 1}"}
    label="Ingredients"
    by_handle_only={true}
    on.move={
      moved = @ingredients.remove(value.from.index)
      @ingredients.insert(value.to.index, moved)
    }
  >
    view row(place) {
      if place.at < @ingredients.size {
        <IngredientRow
          ingredient={edit @ingredients[place.at]}
          at={place.at}
          vessels={vessels}
          on.remove={_ = @ingredients.remove(place.at)}
        />
      }
    }
  </Sortable>
  <div>
    <button type="button" disabled={@ingredients.size >= max_ingredients} on.click={add()}>
      <Icon name={icons.plus}/>
      "Add an ingredient"
    </button>
  </div>
}

view IngredientRow(edit ingredient: Draft<Ingredient>, at: Size, vessels: [Vessel], on.remove) {
  live number = at + 1

  <div class="ingredient">
    <div class="name">
      <input
        id="ingredient-{at}"
        aria-label="Ingredient {@number}"
        placeholder="Ingredient"
        value={edit @ingredient.name}
        required
      />
    </div>
    <div>
      <input aria-label="Amount {@number}" placeholder="Amount" value={edit @ingredient.amount}/>
    </div>
    <div>
      <select aria-label="Vessel {@number}" value={edit @ingredient.vessel}>
        <option value="">"No vessel"</option>
        for vessel in vessels { <option value={vessel.id}>{vessel.details.name}</option> }
      </select>
    </div>
    <label class.unused={@ingredient.vessel.text().is_empty()}>
      <input
        type="checkbox"
        aria-label="Ingredient {@number} goes in the pot"
        checked={edit @ingredient.in_pot}
      />
      "In the pot"
    </label>
    <button
      type="button"
      class="ghost icon"
      aria-label="Remove ingredient {@number}"
      on.click={on.remove()}
    >
      <Icon name={icons.x}/>
    </button>
  </div>
}
