// What a visitor sees in place of any screen that needs an account.
import ./drawing { Drawing }
import ./sign_in { SignInForm }

pub view Welcome() {
  <hgroup>
    <div class="still-life">
      <Drawing kind={:ladle} color={:wood}/>
      <Drawing kind={:bowl} color={:blue}/>
      <Drawing kind={:pot} color={:black} style.font-size="1.4em"/>
      <Drawing kind={:jug} color={:copper}/>
    </div>
    <h1>"Ladles, Bowls and Pots"</h1>
    <p>"The trek cooks' recipe book, rewritten for whichever vessels you packed."</p>
  </hgroup>
  <SignInForm/>
}
