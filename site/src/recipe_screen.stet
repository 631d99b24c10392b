// One recipe as it was written, and beside that as it's rewritten for one of the cook's trips.
import calls
import router
import widgets/dialog
import widgets/relative_time { RelativeTime }
import ../../share/recipe { Ingredient }
import ../../share/vessel { Vessel }
import ../../src/recipes { Recipe }
import ../../src/cards
import ../../src/trips { Trip }
import ./card_view { CardBody, PotfulSwitch }
import ./copy_and_print { CopyCard }
import ./drawing { VesselName }
import ./layout { Shell }
import ./steps { Steps }

view RecipeScreen(id: Text, edit trip: Text = "") at "/recipes/{id}" in Shell {
  live original = await Server.recipes.one(id)
  live my_trips = await Server.trips.mine()
  live details = @original.details

  <title>{@details.title}</title>
  <main class="flow">
    <header>
      <hgroup>
        <p class="eyebrow">{@details.course.label}</p>
        <h1>{@details.title}</h1>
        if not @details.about.is_blank() { <p>{@details.about}</p> }
      </hgroup>
      <RecipeButtons original={@original}/>
    </header>
    <div class="columns">
      <Original original={@original}/>
      if (@my_trips.first_where(it => it.id == @trip) else @my_trips.first()) is some(chosen) {
        <Rewritten id={id} trip={chosen} choices={@my_trips} on.choose={@trip = value}/>
      } else {
        <div class="empty">
          <h2>"Packing different vessels?"</h2>
          <p>"Plan a trip, and this recipe is rewritten for your kit and your riders."</p>
          <a class="button primary" href="/trips">"Plan a trip"</a>
        </div>
      }
    </div>
  </main>
}

view Original(original: Recipe) {
  <article class="card stack recipe">
    <h2>
      "As {original.author} wrote it, for {original.details.serves.with_noun("rider", "riders")}"
    </h2>
    <ul class="lines">
      for ingredient in original.details.ingredients {
        <IngredientLine ingredient={ingredient} vessels={original.vessels}/>
      }
    </ul>
    <Steps method={original.details.method}/>
    if original.version.revision > 0 {
      <small class="muted">
        "Last changed by {original.changed_by}, "
        <RelativeTime at={original.changed_at} is_past={true}/>
      </small>
    }
  </article>
}

view Rewritten(id: Text, trip: Trip, choices: [Trip], on.choose: Text) {
  live rewritten = Server.cards.one(trip.id, id)
  var by_potful = false

  <article class="card stack recipe">
    <div class="row">
      <h2>"Rewritten for"</h2>
      <select aria-label="Trip" value={trip.id} on.change={on.choose(value)}>
        for choice in choices { <option value={choice.id}>{choice.name}</option> }
      </select>
    </div>
    if @rewritten is some(card) {
      <CardBody card={card} by_potful={@by_potful}/>
      <div class="row no-print">
        <CopyCard class="primary" text={card.text(@by_potful)}/>
        <a class="button" href="/trips/{trip.id}">"Change the kit"</a>
        if card.each_potful is not none { <PotfulSwitch by_potful={edit @by_potful}/> }
      </div>
    }
  </article>
}

view RecipeButtons(original: Recipe) {
  live decision = calls.deciding_on(original.version)

  fn delete() {
    question: Text = "Delete {original.details.title}?"
    detail = "It will be gone from the book, and from every trip's menu."
    if await dialog.confirm(question, detail: detail, accept: "Delete it", is_destructive: true) {
      await Server.recipes.delete(@decision.seen)
      router.replace("/")
    }
  }

  <a class="button" href="/recipes/{original.version.id}/adapt">"Write my own version"</a>
  if original.may_change {
    <a class="button" href="/recipes/{original.version.id}/edit">"Edit"</a>
    <button class="ghost" on.click={await delete()}>"Delete"</button>
  }
}

view IngredientLine(ingredient: Ingredient, vessels: [Vessel]) {
  <li>
    <span class="what">
      {ingredient.name}
      if ingredient.vessel is not none and not ingredient.in_pot {
        <small class="muted">" (not in the pot)"</small>
      }
    </span>
    <span class="how-much">
      if ingredient.amount is some(amount) { <b>"{amount}"</b> } else { "to taste" }
      if vessels.first_where(it => ingredient.vessel == it.id) is some(vessel) {
        " × " <VesselName vessel={vessel}/>
      }
    </span>
  </li>
}
