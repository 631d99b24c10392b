// What the confirmed comparisons say about each vessel's size.
import unicode
import server/backend { User }
import ../share/line { Count }
import ../share/vessel { Vessel }
import ./access
import ./account
import ./comparisons { Comparison }
import ./measure/exact { is_less }
import ./measure/sizes { Family, Member }
import ./measure/wording
import ./state { State }

// `holds` is in terms of the vessel before it on the shelf.
pub data Shelved { key id: Text, vessel: Vessel, holds: Count? }

// Each group's vessels can be converted into each other, and go from the smallest to the largest.
pub data Shelves { groups: List<List<Shelved>>, uncompared: List<Shelved> }

export query overview(_user: User, db: State) -> Shelves {
  by_name = db.all_vessels().sorted_by(vessel => unicode.name_key(vessel.details.name))
  families = sizes.families_of(by_name.map(vessel => vessel.id), db.confirmed_links())
  shelves = families.map(family => shelve(db, family)).sorted_by(shelf => -shelf.size)
  Shelves {
    groups: shelves.filter(shelf => shelf.size > 1),
    uncompared: shelves.filter(shelf => shelf.size == 1).map(shelf => shelf[0]),
  }
}

fn shelve(db: State, family: Family) -> List<Shelved> {
  members = smallest_first(family.members)
  List.filled_by(members.size, at => Shelved {
    id: members[at].vessel,
    vessel: db.vessel(members[at].vessel),
    holds: if at > 0 { some(count_of(db, members[at - 1], members[at])) } else { none },
  })
}

fn smallest_first(members: [Member]) -> List<Member> {
  var sorted: List<Member> = copy members
  sorted.sort_with((a, b) => is_less(a.size, b.size))
  sorted
}

fn count_of(db: State, unit: Member, filling: Member) -> Count {
  Count { number: wording.fraction(filling.size, unit.size), vessel: db.vessel(unit.vessel) }
}

// How many of another vessel this one holds, and the comparisons that say so.
pub data Equivalent { key id: Text, holds: Count, chain: List<Comparison> }

pub data Profile {
  vessel: Vessel,
  added_by: Text,
  equivalents: List<Equivalent>,
  may_edit: Bool,
  may_delete: Bool,
}

export query profile(user: User, db: State, id: Text) -> Profile {
  (cook, saved) = (access.reader(user), access.vessel(db, id))
  members = sizes.family_of(id, db.confirmed_links()).members
  Profile {
    vessel: db.vessel(id),
    added_by: account.name_of(db, saved.added_by),
    equivalents: smallest_first(members[1..]).map(other => Equivalent {
      id: other.vessel,
      holds: count_of(db, other, members[0]),
      chain: other.chain.map(link => comparisons.shown(db, link)),
    }),
    may_edit: access.vessel_refusal(db, cook, id, saved, :update) is none,
    may_delete: access.vessel_refusal(db, cook, id, saved, :delete) is none,
  }
}
