// The two lists of cards on a trip's screen, which are the whole book and the trip's menu.
import extra/data_table/pagination { Pagination }
import widgets/dialog
import ../../src/cards { RecipeCard }
import ../../src/meals
import ../../src/trips { Trip }
import ./card_view { CardBody, PotfulSwitch }
import ./copy_and_print { CopyCard, PrintAndCopy }
import ./steps { Steps }

pub view BookCards(trip: Trip, edit by_potful: Bool) {
  var search = ""
  var page = 1
  live found = Server.cards.book(trip.id, @search, @page)

  <div class="row filters no-print">
    <input
      type="search"
      aria-label="Search"
      placeholder="Find a dish"
      value={edit @search}
      on.input={@page = 1}
    />
    <PotfulSwitch by_potful={edit @by_potful}/>
  </div>

  shown = @found else return

  if shown.cards.is_empty() {
    <p class="empty">
      if @search.is_blank() { "The book has no recipes yet." } else { "No recipe matches that." }
    </p>
  }
  for item in shown.cards {
    <TripCard trip={trip} item={item} by_potful={@by_potful} has_steps={false}/>
  }
  if shown.page_count > 1 {
    <Pagination page={shown.number} page_count={shown.page_count} on.change={@page = value}/>
  }
}

pub view MenuCards(trip: Trip, edit by_potful: Bool) {
  live menu = Server.cards.menu(trip.id)

  items = @menu else return

  if items.is_empty() {
    <p class="empty">
      "Tick “On the menu” on the recipes that you'll cook, and copy or print them together here."
    </p>
  } else {
    <div class="row no-print">
      <PotfulSwitch by_potful={edit @by_potful}/>
      <PrintAndCopy text={items.map(it => it.card.text(@by_potful)).join("\n\n\n")}>
        "Copy the menu"
      </PrintAndCopy>
    </div>
  }
  for item in items {
    <TripCard trip={trip} item={item} by_potful={@by_potful} has_steps={true}/>
  }
}

view TripCard(trip: Trip, item: RecipeCard, by_potful: Bool, has_steps: Bool) {
  live title = item.card.title
  live is_on_menu =
    Server.trips.set_on_menu.pending_for(item.id)?.is_on_menu else trip.menu.has(item.id)

  fn tick(is_ticked: Bool) {
    count = meals_with(trip, item.id)
    if is_ticked or count == 0 {
      Server.trips.set_on_menu(item.id, trip.id, is_ticked, keep_meals: true)
    } else if await dialog.confirm(
      "Take {@title} off the menu?",
      detail: "It will leave {count.with_noun("meal", "meals")}.",
      accept: "Take it off",
      is_destructive: true,
    ) {
      Server.trips.set_on_menu(item.id, trip.id, false)
    }
  }

  <article class="card stack recipe">
    <div class="row">
      <h2><a class="unmarked" href="/recipes/{item.id}?trip={trip.id}">{@title}</a></h2>
      <div class="row end no-print">
        <label>
          <input
            type="checkbox"
            aria-label="{@title} is on the menu"
            checked={@is_on_menu}
            on.change={await tick(checked)}
          />
          "On the menu"
        </label>
        <CopyCard class="small" aria-label="Copy {@title}" text={item.card.text(by_potful)}/>
      </div>
    </div>
    <CardBody card={item.card} by_potful={by_potful}/>
    if has_steps { <Steps method={item.card.method}/> }
  </article>
}

// How many meals have this dish, including any that are still being saved.
fn meals_with(trip: Trip, dish: Text) -> Int {
  saved = trip.meals.filter(meal => meal.dishes.has(dish)).map(meal => meal.time)
  sent = Server.meals.serve.pending.filter(it => it.args.id == trip.id and it.args.recipe == dish)
  Set.of(saved + sent.map(it => it.args.time)).size
}
