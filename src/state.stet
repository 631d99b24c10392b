// What the server saves, and the rules that it follows. Rows are held in memory, and each change is
// synced to a log on disk before the reply is sent.
import server/members
import server/saved_state
import server/store
import ../share/vessel { VesselDetails }
import ./roles { Role }

// A form shows the message that follows each `where`.
pub type UserName = Text
  where not it.is_blank() and it.char_count() <= 100, "Enter a name of up to 100 characters."

pub data SavedVessel { details: VesselDetails, added_by: Text }

// Each table is keyed by id.
pub type State {
  // Show these to other cooks, and not email addresses.
  pub names: store.Table<Text, UserName> = store.Table(),
  pub vessels: store.Table<Text, SavedVessel> = store.Table(),
}

pub State is store.Tables

pub const database = saved_state.Database<State>.new()

// Users sign in with an email address that they've shown is theirs. Their session is in a cookie.
pub const store_options: saved_state.Options = saved_state.Options {
  members: members.Options {
    token_transport: :cookie,
    names: :confirmed_emails,
    // So that a head cook who leaves can be removed by another.
    top_role: Role.head_cook.rank(),
  },
}

pub State is saved_state.Stored {
  keeps_members = true
  keeps_jobs = true
  staff_role = Role.head_cook.rank()  // The lowest rank for an export that takes `Staff`.

  // This runs after every change, whichever mutation, job or sign-up made it. If a rule is broken,
  // nothing is saved. To add a rule, copy one of these, and test it in state.tests.
  fn rules(before: State, after: State, edit tx: saved_state.Tx) {
    // A new table won't compile until it's listed here. Give it a rule, or write `name: _`.
    State { names, vessels } = after
    is_head_cook = roles.is_head_cook(tx.role)

    only_own_name = names.all_changes(before.names, (member_id, _, _) => member_id == tx.user_id)
    tx.guard_rule("only a head cook can set someone else's name", only_own_name or is_head_cook)

    in_own_name = vessels.all_changes(before.vessels, (_, old_row, new_row) => {
      new_row is none or new_row?.added_by == (old_row?.added_by else tx.user_id)
    })

    tx.guard_rule("a vessel stays in the name of the cook who added it", in_own_name)
  }
}
