// What the claims about converting are stated in. None of this is ever run, and it uses none of the
// code that it judges.
import big { Nat }
import ../../share/amount { parts_in_one }
import ../../share/figures { Figures }
import ./sizes { Link }

// What every vessel really holds, in any unit. Nobody knows that, so the claims are made of every
// Truth that the comparisons allow. Its sizes are Nats, since no Int would do for a long chain.
pub spec data Truth { sizes: SpecMap<Text, Nat> }

// No vessel holds nothing, which would make any comparison true.
pub spec fn Truth.holds(self, vessel: Str) -> Int {
  claim result >= 1

  max(1, @sizes.get(vessel)?.value() else 1)
}

// Volumes on a card are multiplied by 2 × serves × parts_in_one, which keeps them all whole.
pub spec fn Truth.half(self, vessel: Str, serves: Int) -> Int {
  serves * parts_in_one * @holds(vessel)
}

pub spec fn Truth.bears_out(self, figures: Figures) -> Bool {
  figures.poured_count.parts * @holds(figures.poured)
    == figures.filled_count.parts * @holds(figures.filled)
}

pub spec fn Truth.bears_out_all(self, links: [Link]) -> Bool {
  every link in links { @bears_out(link.figures) }
}

// A chain of links leads from one vessel to the other, or they're the same. That's so just when
// every group of vessels that no link leaves has both of them or neither.
pub spec fn are_joined(a: Str, b: Str, links: [Link]) -> Bool {
  opaque
  every group: List<Text> {
    if no_link_leaves(group, links) { group.has(a) == group.has(b) }
  }
}

pub spec fn no_link_leaves(group: [Text], links: [Link]) -> Bool {
  every link in links {
    group.has(link.figures.poured) == group.has(link.figures.filled)
  }
}
