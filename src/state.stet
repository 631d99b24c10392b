// What the server saves, and the rules that it follows. Rows are held in memory, and each change is
// synced to a log on disk before the reply is sent.
import big { Nat }
import server/members
import server/private_rows { Private }
import server/saved_state
import server/store
import ../share/figures { Figures }
import ../share/meal { Meal }
import ../share/recipe { RecipeDetails, Riders, Title }
import ../share/vessel { Remark, Vessel, VesselDetails }
import ./measure/sizes { Link }
import ./measure/truth { Truth }
import ./roles { Role }
import ./rules

// A form shows the message that follows each `where`.
pub type UserName = Text
  where not it.is_blank() and it.char_count() <= 100, "Enter a name of up to 100 characters."

pub data SavedVessel { details: VesselDetails, added_by: Text }

pub type Status = waiting | confirmed | set_aside

// `revision` goes up with each decision, so that a late one can't undo a newer one.
pub data SavedComparison {
  figures: Figures,
  note: Remark,
  recorded_by: Text,
  recorded_at: Moment,
  status: Status = :waiting,
  decided_by: Text? = none,
  revision: Int = 0,
} where figures.poured != figures.filled

pub data ComparisonIndexes { vessel: store.Index<Text> }

pub ComparisonIndexes is store.Indexes<Text, SavedComparison> {
  fn add_keys(edit self, _id: Text, saved: SavedComparison) {
    @vessel.add(saved.figures.poured)
    @vessel.add(saved.figures.filled)
  }
}

pub data SavedRecipe {
  details: RecipeDetails,
  author_id: Text,
  changed_by: Text,
  changed_at: Moment,
  revision: Int = 0,
}

pub data RecipeIndexes { vessel: store.Index<Text> }

pub RecipeIndexes is store.Indexes<Text, SavedRecipe> {
  fn add_keys(edit self, _id: Text, saved: SavedRecipe) {
    claim every id: Text {
      @vessel.has(id) == ((old @vessel).has(id) or saved.details.is_written_in(id))
    }

    for id in saved.details.vessels() { @vessel.add(id) }
  }
}

// `packed` has the ids of vessels, and `menu` of recipes. The meals are in order of time.
// `found` has the ids of the foods that are found on the way, as names.stet gives them.
pub data SavedTrip {
  name: Title,
  riders: Riders,
  packed: List<Text> = [],
  menu: List<Text> = [],
  meals: List<Meal> = [],
  found: List<Text> = [],
}

// Each table is keyed by id, and the trips by their cook's id and then their own.
pub type State {
  // Show these to other cooks, and not email addresses.
  pub names: store.Table<Text, UserName> = store.Table(),
  pub vessels: store.Table<Text, SavedVessel> = store.Table(),
  pub comparisons: store.Table<Text, SavedComparison, store.InMemory, ComparisonIndexes> =
    store.Table(),
  pub recipes: store.Table<Text, SavedRecipe, store.InMemory, RecipeIndexes> = store.Table(),
  pub trips: store.Table<(Text, Text), Private<SavedTrip>> = store.Table(),
  // Who last invited each person who hasn't yet accepted. The oldest invitations aren't here.
  pub senders: store.Table<Text, Text> = store.Table(),
}

pub State is store.Tables

pub fn State.all_vessels(self) -> List<Vessel> {
  claim every vessel in result { @vessels.row(vessel.id)?.details == vessel.details }
  claim every id: Text {
    if @vessels.row(id) is not none {
      any vessel in result { vessel.id == id }
    }
  }

  @vessels.all().map(row => Vessel { id: row.key(), details: row.value().details })
}

// For an id that's in a saved row. A vessel that's in use can't be deleted.
pub fn State.vessel(self, id: Str) -> Vessel {
  Vessel { id, details: (@vessels.get(id) else panic("a vessel in use exists")).details }
}

pub fn State.is_in_use(self, vessel_id: Str) -> Bool {
  claim result == @mentions(vessel_id)

  @comparisons.count_by(it => it.vessel, vessel_id) > 0
    or @recipes.count_by(it => it.vessel, vessel_id) > 0
}

// All that's known about the vessels' sizes comes from here.
pub fn State.confirmed_links(self) -> List<Link> {
  claim every link in result {
    @comparisons.get(link.id) is some(saved)
      and saved.status is :confirmed
      and saved.figures == link.figures
  }

  // None is left out, so what's said of these links is said of every confirmed comparison.
  claim every id: Text {
    if @comparisons.row(id) is some(saved) and saved.status is :confirmed {
      result.has(Link { id, figures: saved.figures })
    }
  }

  @comparisons.all().keys().filter_map(id => {
    saved = try @comparisons.get(id)
    if saved.status is :confirmed { some(Link { id, figures: saved.figures }) } else { none }
  })
}

pub fn State.links_agree(self) -> Bool {
  claim result == @is_consistent()

  sizes.all_agree(@confirmed_links())
}

pub const database = saved_state.Database<State>.new()

// Users sign in with an email address that they've shown is theirs. Their session is in a cookie.
pub const store_options: saved_state.Options = saved_state.Options {
  members: members.Options {
    token_transport: :cookie,
    names: :confirmed_emails,
    // So that a head cook who leaves can be removed by another.
    top_role: Role.head_cook.rank(),
  },
}

pub State is saved_state.Stored {
  keeps_members = true
  keeps_jobs = true
  staff_role = Role.head_cook.rank()  // The lowest rank for an export that takes `Staff`.

  // This runs after every change. If a rule is broken, nothing is saved, and each `proved require`
  // has `stet prove` show that no mutation can break it.
  fn rules(before: State, after: State, edit tx: saved_state.Tx) {
    // A new table won't compile until it's listed here, which is the time to give it a rule.
    State { names: _, vessels: _, comparisons: _, recipes: _, trips: _, senders: _ } = after

    kept_names = tx.keeps_rule(
      "only a head cook can set someone else's name",
      rules.names_are_own(before, after, tx),
    )
    proved require kept_names

    kept_senders = tx.keeps_rule(
      "an invitation is in the name of whoever sent it",
      rules.senders_are_true(before, after, tx),
    )
    proved require kept_senders

    // This one is about the library's accounts too, and is checked on each change but not proved.
    tx.guard_rule(
      "an invitation's sender is an enabled head cook",
      rules.senders_are_in_charge(after, tx),
    )

    kept_adders = tx.keeps_rule(
      "a vessel stays in the name of the cook who added it",
      rules.vessels_keep_adders(before, after, tx),
    )
    proved require kept_adders

    kept_vessels = tx.keeps_rule(
      "only a head cook changes a vessel that's in use or is another's",
      rules.vessels_are_changed_fairly(before, after, tx),
    )
    proved require kept_vessels

    kept_figures = tx.keeps_rule(
      "a comparison stays as its cook recorded it",
      rules.figures_are_fixed(before, after, tx),
    )
    proved require kept_figures

    kept_decisions = tx.keeps_rule(
      "only a head cook decides on a comparison",
      rules.head_cook_decides(before, after, tx),
    )
    proved require kept_decisions

    kept_deletions = tx.keeps_rule(
      "only its cook or a head cook deletes a comparison, and not while it's confirmed",
      rules.comparisons_are_deleted_fairly(before, after, tx),
    )
    proved require kept_deletions

    kept_recipes = tx.keeps_rule(
      "only its author or a head cook changes a recipe",
      rules.recipes_are_changed_fairly(before, after, tx),
    )
    proved require kept_recipes

    kept_authors = tx.keeps_rule(
      "a recipe stays in its author's name",
      rules.recipes_keep_authors(before, after, tx),
    )
    proved require kept_authors

    kept_trips =
      tx.keeps_rule("only its own cook changes a trip", rules.trips_are_own(before, after, tx))
    proved require kept_trips

    kept_originals = tx.keeps_rule(
      "planning a trip alters no recipe",
      rules.trips_leave_recipes_alone(before, after),
    )
    proved require kept_originals
  }

  // These run after every change too, and a new release tests them on all the rows.
  fn invariants(before: State, after: State, edit checks: saved_state.Checks) {
    kept_agreement =
      checks.keeps_rule("confirmed comparisons agree", rules.confirmed_agree(before, after))
    proved require kept_agreement

    kept_used_vessels = checks.keeps_rule(
      "a vessel that's in use isn't deleted",
      rules.used_vessels_stay(before, after),
    )
    proved require kept_used_vessels

    kept_recipe_vessels =
      checks.keeps_rule("a recipe's vessels exist", rules.recipe_vessels_exist(before, after))
    proved require kept_recipe_vessels

    kept_compared_vessels =
      checks.keeps_rule("a comparison's vessels exist", rules.compared_vessels_exist(before, after))
    proved require kept_compared_vessels

    // Those look only at the rows that changed, and that's enough to keep all of them right.
    proved require if before.has_compared_vessels() and checks.have_passed() {
      after.has_compared_vessels()
    }

    proved require if before.has_recipe_vessels() and checks.have_passed() {
      after.has_recipe_vessels()
    }

    proved require if before.is_consistent() and checks.have_passed() { after.is_consistent() }
  }
}

// ## What the claims mean

// A comparison or a recipe names this vessel. It's said of the rows, and not of their indexes.
spec fn State.mentions(self, vessel: Str) -> Bool {
  any id: Text {
    @comparisons.row(id)?.figures.poured == vessel
      or @comparisons.row(id)?.figures.filled == vessel
      or (@recipes.row(id) is some(saved) and saved.details.is_written_in(vessel))
  }
}

spec fn State.has_compared_vessels(self) -> Bool {
  every id: Text {
    if @comparisons.row(id)?.figures is some(figures) {
      @vessels.row(figures.poured) is not none and @vessels.row(figures.filled) is not none
    }
  }
}

spec fn State.has_recipe_vessels(self) -> Bool {
  every id: Text {
    if @recipes.row(id) is some(saved) {
      every ingredient in saved.details.ingredients {
        if ingredient.vessel is some(vessel) { @vessels.row(vessel) is not none }
      }
    }
  }
}

// There are sizes that the vessels could have, which make every confirmed comparison true at once.
pub spec fn State.is_consistent(self) -> Bool {
  any truth: Truth { @could_be(truth) }
}

pub spec fn State.could_be(self, truth: Truth) -> Bool {
  every id: Text {
    if @comparisons.row(id) is some(saved) and saved.status is :confirmed {
      truth.bears_out(saved.figures)
    }
  }
}

pub proof fn new_book_is_sound() {
  claim State {}.is_consistent() by {
    prove State {}.could_be(Truth { sizes: SpecMap<Text, Nat>() })
  }

  claim State {}.has_compared_vessels() and State {}.has_recipe_vessels()
}
