// The first screen, which lists the recipes.
import icons { Icon }
import text_search
import ../../share/recipe { Course }
import ../../src/recipes { Summary }
import ../../src/sample
import ./drawing { Drawing }
import ./layout { Shell }

view BookScreen(edit search: Text = "", edit course: Course? = none) at "/" in Shell {
  live book = await Server.recipes.list()
  live may_load_sample = await Server.sample.may_load()
  live found =
    @book.filter(it => (@course is none or @course == it.course) and matches(it, @search))

  <title>"Recipes"</title>
  <main class="flow">
    <header>
      <hgroup>
        <h1>"Recipes"</h1><p>"As their cooks wrote them, in the camp's own vessels."</p>
      </hgroup>
      <a class="button primary" href="/recipes/new"><Icon name={icons.plus}/>"Write a recipe"</a>
    </header>
    if @book.is_empty() {
      <div class="empty">
        <h2>"The book is empty"</h2>
        <p>
          <a href="/vessels">"Add the vessels that you measure with"</a>
          ", and then write the first recipe."
        </p>
        if @may_load_sample {
          <button on.click={await Server.sample.load()}>"Load a sample camp"</button>
        }
      </div>
    } else {
      <div class="row filters">
        <input
          type="search"
          aria-label="Search"
          placeholder="Dish, ingredient or cook"
          value={edit @search}
        />
        <select aria-label="Course" value={edit @course}>
          <option value="">"Every course"</option>
          for choice in Course.all { <option value={choice.name}>{choice.label}</option> }
        </select>
      </div>
      if @found.is_empty() { <p class="empty">"No recipe matches that."</p> }
    }
    <ul class="tiles">
      for summary in @found { <RecipeTile summary={summary}/> }
    </ul>
  </main>
}

fn matches(summary: Summary, search: Str) -> Bool {
  words: Text = "{summary.title} {summary.author} {summary.ingredients.join(" ")}"
  search.words().list().all(word => text_search.contains(words, word))
}

view RecipeTile(summary: Summary) {
  <li class="card tile">
    <p class="eyebrow">{summary.course.label}</p>
    <h2><a href="/recipes/{summary.id}">{summary.title}</a></h2>
    <p class="muted">
      if summary.about.is_blank() { {summary.ingredients.join(", ")} } else { {summary.about} }
    </p>
    <div class="tile-foot">
      <small class="muted">
        "{summary.author} · for {summary.serves.with_noun("rider", "riders")}"
      </small>
      <span class="drawings">
        for vessel in summary.vessels {
          <Drawing kind={vessel.details.kind} color={vessel.details.color}/>
        }
      </span>
    </div>
  </li>
}
