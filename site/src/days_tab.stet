// A trip's meals in order, each with its dishes' cards, and the form that serves another dish.
import text_search
import widgets/combobox
import ../../share/meal { Day, MealTime, Sitting }
import ../../share/recipe { max_riders, Riders }
import ../../src/cards { MealCards, ServedCard }
import ../../src/meals
import ../../src/recipes { Summary }
import ../../src/trips { Trip }
import ./card_view { CardBody, PotfulSwitch }
import ./copy_and_print { PrintAndCopy }
import ./layout { Field }
import ./steps { Steps }

// The list draws every dish that it's given, and typing finds the rest.
const dishes_offered = 100

pub view Days(trip: Trip, edit by_potful: Bool) {
  live days = Server.cards.days(trip.id)

  <ServeForm trip={trip}/>

  planned = @days else return

  if planned.is_empty() {
    <p class="empty">"There are no meals yet. Serve a dish to plan the first."</p>
  } else {
    <div class="row no-print">
      <PotfulSwitch by_potful={edit @by_potful}/>
      <PrintAndCopy text={planned.map(it => meal_text(it, @by_potful)).join("\n\n\n")}>
        "Copy the days"
      </PrintAndCopy>
    </div>
    <MealList meals={planned}/>
  }
  for meal in planned {
    <div class="stack meal" id={anchor_of(meal.time)}>
      <MealHeader trip={trip} meal={meal}/>
      for dish in meal.dishes {
        <DishCard trip={trip} time={meal.time} dish={dish} by_potful={@by_potful}/>
      }
    </div>
  }
}

fn anchor_of(time: MealTime) -> HtmlName { "day-{time.day}-{time.sitting.name}" }

fn meal_text(meal: MealCards, by_potful: Bool) -> Text {
  "{meal.time.text()}\n\n{meal.dishes.map(it => it.card.text(by_potful)).join("\n\n")}"
}

// One card fills most of a phone's screen, so each row here jumps to its meal.
view MealList(meals: [MealCards]) {
  <ol class="card contents" aria-label="Meals">
    for meal in meals {
      <li>
        <a href="#{anchor_of(meal.time)}">
          <strong>{meal.time.text()}</strong>
          <span>
            {meal.dishes.map(it => it.card.title).join(", ")}
            if meal.riders is some(count) {
              <span class="muted">" · for {count.with_noun("rider", "riders")}"</span>
            }
          </span>
        </a>
      </li>
    }
  </ol>
}

// It keeps what's in it, since the same dish is often served again on the next day.
view ServeForm(trip: Trip) {
  live book = Server.recipes.list()
  var search = ""
  var served: combobox.Option? = none
  var status = ""
  live dishes = @book.map(all => dish_options(all, trip.menu))

  fn serve(day: Day, sitting: Sitting, recipe: Text) {
    time = MealTime { day, sitting }
    @status = ""
    await Server.meals.serve(trip.id, time, recipe)
    @served = @dishes?.first_where(it => it.value == recipe)
    @status = "Served at {time.text()}."
  }

  // allow(unchecked-edit): It only adds, and the meal that it starts with is a suggestion.
  <form class="card serve no-print" aria-label="Serve a dish" on.submit={await serve(form)}>
    <div class="dish">
      <label for="dish">"Dish"</label>
      <combobox.SearchableSelect
        id="dish"
        name="recipe"
        placeholder="Find a dish"
        options={@dishes.map(all => matching(all, @search))}
        initial={@served}
        on.search={@search = value}
        required
      />
    </div>
    <Field label="Day" name="day" value="1" inputmode="numeric" autocomplete="off" required/>
    <div>
      <label>
        "Meal"
        <select name="sitting" value="dinner">
          for sitting in Sitting.all { <option value={sitting.name}>{sitting.label}</option> }
        </select>
      </label>
    </div>
    <div class="row">
      <button>"Serve"</button><small class="muted" role="status">{@status}</small>
    </div>
  </form>
}

// What's on the menu comes first. Dishes that share a title are told apart by their authors.
fn dish_options(book: [Summary], menu: [Text]) -> List<combobox.Option> {
  var titles = Map<Text, Int>()
  for it in book { titles.get_or_insert(it.title, 0) += 1 }
  book.sorted_by(it => not menu.has(it.id)).map(it => combobox.Option {
    value: it.id,
    label: if titles.get(it.title) == 1 { it.title } else { "{it.title}, by {it.author}" },
  })
}

fn matching(options: [combobox.Option], search: Str) -> List<combobox.Option> {
  found = options.filter(it => text_search.contains(it.label, search.trim()))
  found[..min(found.size, dishes_offered)]
}

view MealHeader(trip: Trip, meal: MealCards) {
  live name = meal.time.text()
  live own: Riders? = if Server.meals.set_riders.pending_for(meal.time) is some(sent) {
    sent.riders
  } else {
    meal.riders
  }

  var is_wrong = false

  fn set(typed: Str) {
    riders = Riders.of(typed.trim().to_int() else 0)
    @is_wrong = riders is none and not typed.is_blank()
    if not @is_wrong { Server.meals.set_riders(meal.time, trip.id, riders) }
  }

  <div class="row heading">
    <h2>{@name}</h2>
    <div class="row end riders no-print">
      if @own is not none {
        <button class="ghost small" aria-label="Clear the riders at {@name}" on.click={set("")}>
          "Clear"
        </button>
      }
      <label>
        "Riders"
        <input
          aria-label="Riders at {@name}"
          inputmode="numeric"
          placeholder="{trip.riders}"
          value={if @own is some(count) { "{count}" } else { "" }}
          on.change={set(value)}
        />
      </label>
    </div>
  </div>
  if @is_wrong {
    <small class="field-error no-print" role="alert">
      "Enter a number of riders from 1 to {max_riders}, or leave it blank to follow the trip."
    </small>
  }
}

view DishCard(trip: Trip, time: MealTime, dish: ServedCard, by_potful: Bool) {
  <article class="card stack recipe">
    <div class="row">
      <h3><a class="unmarked" href="/recipes/{dish.id}?trip={trip.id}">{dish.card.title}</a></h3>
      <button
        class="small end no-print"
        aria-label="Take out {dish.card.title} from {time.text()}"
        on.click={await Server.meals.take_out(trip.id, time, dish.id)}
      >
        "Take out"
      </button>
    </div>
    <PotPicker trip={trip} time={time} dish={dish}/>
    <CardBody card={dish.card} by_potful={by_potful}/>
    <Steps method={dish.card.method}/>
  </article>
}

// She can choose the suggested pot too, so that it stays when the riders change.
view PotPicker(trip: Trip, time: MealTime, dish: ServedCard) {
  // They're by name, since the card's own order changes with each choice.
  live pots = dish.card.potfuls.pots().sorted_by(pot => text_search.fold(pot.details.name))
  live unusable = if dish.chosen is some(pot) and not @pots.has(pot) { some(pot) } else { none }
  live sent = Server.meals.choose_pot.pending.last_where(
    it => it.args.id == trip.id and it.args.time == time and it.args.recipe == dish.id
  )
  live picked: Text? = if @sent is some(call) { call.args.pot } else { dish.chosen?.id }

  fn choose(pot: Str) {
    Server.meals.choose_pot(trip.id, time, dish.id, if pot == "" { none } else { some(Text(pot)) })
  }

  if @pots.size < 2 and dish.chosen is none { return }

  <div class="row pot no-print">
    <label>
      "Pot"
      <select
        aria-label="Pot for {dish.card.title} at {time.text()}"
        value={@picked else ""}
        on.change={choose(value)}
      >
        <option value="">"As suggested"</option>
        for pot in @pots { <option value={pot.id}>{pot.details.name}</option> }
        if @unusable is some(pot) {
          <option value={pot.id} disabled>{pot.details.name}</option>
        }
      </select>
    </label>
    if dish.chosen is not none and @unusable is none {
      <span class="badge primary">"Your choice"</span>
    }
  </div>
  if @unusable is some(pot) {
    <p class="alert warning unusable no-print" role="status">
      "You chose {pot.details.name}, but it can't be used for this dish now. Your choice will apply again as soon as it can."
    </p>
  }
}
