// The screens that write a recipe and edit one. What's typed is kept on the device until it's
// saved.
import drafts
import editing { Draft }
import router
import ../../share/recipe { RecipeDetails }
import ../../src/recipes
import ../../src/vessels
import ./layout { Shell }
import ./recipe_fields { RecipeFields }

view NewRecipeScreen() at "/recipes/new" in Shell {
  <title>"Write a recipe"</title>
  <main class="flow editor"><h1>"Write a recipe"</h1><NewRecipeForm start={none}/></main>
}

// Anyone may start from someone else's recipe, which leaves that one as it is.
view AdaptRecipeScreen(id: Text) at "/recipes/{id}/adapt" in Shell {
  live original = await Server.recipes.one(id)

  <title>"Write your own version"</title>
  <main class="flow editor">
    <hgroup>
      <h1>"Write your own version"</h1><p>"{@original.author}'s recipe will stay as it is."</p>
    </hgroup>
    <NewRecipeForm start={@original.details}/>
  </main>
}

view NewRecipeForm(start: RecipeDetails?) {
  live shelf = Server.vessels.list()
  var draft = Draft<RecipeDetails>.blank().preset((edit new) => {
    if start is some(details) {
      new.set(details)
    } else {
      new.course.set(:main)
      new.ingredients.add().id.set(0)
    }
  })

  vessels = @shelf else return

  <form
    class="card"
    edits={edit @draft}
    key={1}
    on.submit={
      id = await Server.recipes.add(form)
      form.reset()
      router.replace("/recipes/{id}")
    }
  >
    <drafts.Autosave name="new recipe"/>
    <RecipeFields details={edit @draft} vessels={vessels}/>
    <footer>
      <button
        type="button"
        on.click={
          form.reset()
          router.push("/")
        }
      >
        "Cancel"
      </button>
      <button class="primary">"Add it to the book"</button>
    </footer>
  </form>
}

view EditRecipeScreen(id: Text) at "/recipes/{id}/edit" in Shell {
  live details = await Server.recipes.to_edit(id)
  live shelf = await Server.vessels.list()
  var draft = Draft.of(@details)

  <title>"Edit {@details.title}"</title>
  <main class="flow editor">
    <h1>"Edit {@details.title}"</h1>
    <form
      class="card"
      edits={edit @draft}
      key={id}
      on.submit={
        await Server.recipes.update(id, form)
        router.replace("/recipes/{id}")
      }
    >
      <drafts.Autosave name="recipe {id}"/>
      <RecipeFields details={edit @draft} vessels={@shelf}/>
      <footer>
        <button
          type="button"
          on.click={
            form.reset()
            router.push("/recipes/{id}")
          }
        >
          "Cancel"
        </button>
        <button class="primary">"Save"</button>
      </footer>
    </form>
  </main>
}
