// One recipe, as it was written.
import calls
import router
import widgets/dialog
import widgets/relative_time { RelativeTime }
import ../../share/recipe { Ingredient, steps_of }
import ../../share/vessel { Vessel }
import ../../src/recipes { Recipe }
import ./drawing { VesselName }
import ./layout { Shell }

view RecipeScreen(id: Text) at "/recipes/{id}" in Shell {
  live original = await Server.recipes.one(id)
  live details = @original.details

  <title>{@details.title}</title>
  <main class="flow">
    <header>
      <hgroup>
        <p class="eyebrow">{@details.course.label}</p>
        <h1>{@details.title}</h1>
        if not @details.about.is_blank() { <p>{@details.about}</p> }
      </hgroup>
      <RecipeButtons original={@original}/>
    </header>
    <article class="card stack">
      <h2>"As {@original.author} wrote it, for {@details.serves.with_noun("rider", "riders")}"</h2>
      <ul class="lines">
        for ingredient in @details.ingredients {
          <IngredientLine ingredient={ingredient} vessels={@original.vessels}/>
        }
      </ul>
      <Steps method={@details.method}/>
      if @original.version.revision > 0 {
        <small class="muted">
          "Last changed by {@original.changed_by}, "
          <RelativeTime at={@original.changed_at} is_past={true}/>
        </small>
      }
    </article>
  </main>
}

view RecipeButtons(original: Recipe) {
  live decision = calls.deciding_on(original.version)

  fn delete() {
    question: Text = "Delete {original.details.title}?"
    detail = "It will be gone from the book, and from every trip's menu."
    if await dialog.confirm(question, detail: detail, accept: "Delete it", is_destructive: true) {
      await Server.recipes.delete(@decision.seen)
      router.replace("/")
    }
  }

  <a class="button" href="/recipes/{original.version.id}/adapt">"Write my own version"</a>
  if original.may_change {
    <a class="button" href="/recipes/{original.version.id}/edit">"Edit"</a>
    <button class="ghost" on.click={await delete()}>"Delete"</button>
  }
}

view IngredientLine(ingredient: Ingredient, vessels: [Vessel]) {
  <li>
    <span class="what">
      {ingredient.name}
      if ingredient.vessel is not none and not ingredient.in_pot {
        <small class="muted">" (not in the pot)"</small>
      }
    </span>
    <span class="how-much">
      if ingredient.amount is some(amount) { <b>"{amount}"</b> } else { "to taste" }
      if vessels.first_where(it => ingredient.vessel == it.id) is some(vessel) {
        " × " <VesselName vessel={vessel}/>
      }
    </span>
  </li>
}

pub view Steps(method: Str) {
  <ol class="steps">
    for at, step in steps_of(method) key at { <li>{step}</li> }
  </ol>
}
