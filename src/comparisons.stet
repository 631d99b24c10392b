// Cooks record how many of one vessel fill another, and the head cook confirms it.
import calls { Seen }
import server/backend { Tx, User }
import ../share/amount { Amount }
import ../share/figures { Figures }
import ../share/vessel { Remark, Vessel }
import ./access
import ./account
import ./measure/exact { times }
import ./measure/sizes { Family }
import ./measure/wording
import ./state { SavedComparison, State, Status }

// Sizes are worked out afresh for each request, so this bounds that work.
const max_comparisons = 500

// Figures as the page shows them.
pub data Comparison {
  key id: Text,
  poured_count: Amount,
  poured: Vessel,
  filled_count: Amount,
  filled: Vessel,
}

// What a decision is made on. The figures never change, so they needn't be here.
pub data Version { key id: Text, revision: Int }

// How a comparison sits with the confirmed ones. If it disagrees, `expected` is the count of the
// poured vessel that they give, by way of `chain`.
pub type Verdict = new | agrees | disagrees(Disagreement)
pub data Disagreement { expected: Text, chain: List<Rival> }

// A confirmed comparison that the head cook may choose to replace.
pub data Rival { comparison: Comparison, version: Version }

pub data Entry {
  comparison: Comparison,
  version: Version,
  status: Status,
  verdict: Verdict,
  note: Text,
  recorded_by: Text,
  recorded_at: Moment,
  decided_by: Text?,
  may_decide: Bool,
  may_delete: Bool,
}

// The newest comes first.
export query list(user: User, db: State) -> List<Entry> {
  cook = access.reader(user)
  families = sizes.families_of(db.vessels.all().keys(), db.confirmed_links())
  db.comparisons.all().reversed().map(row => {
    (id, saved) = (row.key(), row.value())
    Entry {
      comparison: shown(db, id),
      version: version_of(id, saved),
      status: saved.status,
      verdict: judge(db, saved.figures, families),
      note: saved.note,
      recorded_by: account.name_of(db, saved.recorded_by),
      recorded_at: saved.recorded_at,
      decided_by: saved.decided_by.map(it => account.name_of(db, it)),
      may_decide: cook.is_head,
      may_delete: access.comparison_delete_refusal(cook, saved) is none,
    }
  })
}

export query waiting_count(_user: User, db: State) -> Int {
  db.comparisons.all().values().count(saved => saved.status is :waiting)
}

pub fn shown(db: State, id: Str) -> Comparison {
  figures = listed(db, id).figures
  Comparison {
    id,
    poured_count: figures.poured_count,
    poured: db.vessel(figures.poured),
    filled_count: figures.filled_count,
    filled: db.vessel(figures.filled),
  }
}

fn listed(db: State, id: Str) -> SavedComparison {
  db.comparisons.get(id) else panic("the id came from this table")
}

fn version_of(id: Str, saved: SavedComparison) -> Version {
  Version { id, revision: saved.revision }
}

fn judge(db: State, figures: Figures, families: [Family]) -> Verdict {
  family = families.first_where(it => it.has(figures.poured)) else return :new
  (some(poured), some(filled)) =
    (family.member(figures.poured), family.member(figures.filled)) else return :new
  if not family.contradicts(figures) { return :agrees }

  filled_volume = times(filled.size, figures.filled_count.parts)
  :disagrees(Disagreement {
    expected: wording.fraction(filled_volume, times(poured.size, amount.parts_in_one)),
    chain: sizes.chain_between(poured, filled)
      .map(id => Rival { comparison: shown(db, id), version: version_of(id, listed(db, id)) }),
  })
}

export mutation record(
  _user: User,
  edit db: State,
  edit tx: Tx,
  figures: Figures,
  note: Remark = "",
) -> Text {
  if figures.poured == figures.filled {
    fail calls.invalid("Choose two different vessels.", field: "filled")
  }

  insert(edit db, edit tx, SavedComparison {
    figures,
    note,
    recorded_by: tx.user_id,
    recorded_at: tx.now,
  })
}

pub fn insert(edit db: State, edit tx: Tx, saved: SavedComparison) -> Text {
  figures = saved.figures
  if not db.vessels.has(figures.poured) or not db.vessels.has(figures.filled) {
    fail calls.invalid("One of those vessels has just been deleted.")
  }

  if db.comparisons.size() >= max_comparisons {
    fail calls.invalid("The book has {max_comparisons} comparisons. Delete some old ones first.")
  }

  id = tx.new_id()
  db.comparisons.insert(id, saved)
  id
}

export mutation confirm(_user: User, edit db: State, edit tx: Tx, seen: Seen<Version>) {
  decide(edit db, tx, seen, :confirmed)
  check_agreement(db)
}

// Confirms one comparison, and sets aside a confirmed `rival` that it disagrees with.
export mutation replace(
  _user: User,
  edit db: State,
  edit tx: Tx,
  seen: Seen<Version>,
  rival: Seen<Version>,
) {
  if access.comparison_to_decide(db, access.writer(tx), rival.value.id).status != :confirmed {
    fail calls.invalid("The comparison that this would replace isn't confirmed.")
  }

  decide(edit db, tx, seen, :confirmed)

  // Another head cook may have set aside a different link of the chain.
  if db.links_agree() {
    fail calls.invalid("Those two no longer disagree, so neither has to replace the other.")
  }

  decide(edit db, tx, rival, :set_aside)
  check_agreement(db)
}

pub fn check_agreement(db: State) {
  if not db.links_agree() {
    fail calls.invalid(
      "That would disagree with other confirmed comparisons. Set those aside first."
    )
  }
}

export mutation set_aside(_user: User, edit db: State, edit tx: Tx, seen: Seen<Version>) {
  decide(edit db, tx, seen, :set_aside)
}

// This is the only way that a status changes, so every decision is checked against what was seen.
fn decide(edit db: State, tx: Tx, seen: Seen<Version>, status: Status) {
  id = seen.value.id
  saved = access.comparison_to_decide(db, access.writer(tx), id)
  seen.check_unchanged(version_of(id, saved))
  db.comparisons.put(id, SavedComparison {
    ..saved,
    status,
    decided_by: tx.user_id,
    revision: saved.revision + 1,
  })
}

export mutation delete(_user: User, edit db: State, edit tx: Tx, seen: Seen<Version>) {
  id = seen.value.id
  saved = access.comparison_to_delete(db, access.writer(tx), id)
  seen.check_unchanged(version_of(id, saved))
  db.comparisons.remove(id)
}
