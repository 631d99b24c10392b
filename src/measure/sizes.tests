import ./shorthand { links }
import ./wording

// How many of `unit` fill `vessel`.
fn count(vessel: Str, unit: Str, known: [Link]) -> Text? {
  family = family_of(vessel, known)
  wording.fraction(family.members[0].size, (try family.member(unit)).size)
}

test "sizes follow a chain in either direction, and stop where it does" {
  known = links(["8 bowl = 1 pot", "3 cup = 1 jug", "5 ladle = 2 bowl", "4½ spoon = 1 ladle"])
  expect count("pot", "spoon", known) == "90"
  expect count("ladle", "pot", known) == "1/20"
  expect count("pot", "cup", known) is none
  expect count("flask", "flask", known) == "1"
  expect family_of("pot", known).member("ladle")?.chain == [known[0].id, known[2].id]
  expect families_of(["pot", "jug", "spoon", "flask"], known).map(it => it.members.size)
    == [4, 2, 1]
}

test "links that form a loop have to agree exactly" {
  chain = links(["2 cup = 1 jug", "5 ladle = 1 bowl", "8 bowl = 1 pot"])
  expect all_agree([]) and all_agree(chain)
  expect all_agree(chain + links([each("40 ladle = 1 pot", "½ pot = 20 ladle")]))
  expect not all_agree(chain + links([each("40.1 ladle = 1 pot", "1 bowl = 6 ladle")]))
}

test "a long chain of large figures loses nothing" {
  var known = List<Link>()
  for n in 0..99 { known.append(links(["999 v{n} = 1 v{n + 1}"])) }
  expect count("v99", "v0", known) == "{nat(999).pow(99)}"
}

type VesselNumber = Int where 0 <= it < 6
type RealSize = Int where 1 <= it <= 999

test "true comparisons agree, and give the true sizes" (
  real: [RealSize; 6],
  pairs: List<(VesselNumber, VesselNumber)>,
) {
  var known = List<Link>()
  for (a, b) in pairs { known.append(links(["{real[b]} {a} = {real[a]} {b}"])) }
  expect all_agree(known)
  members = family_of("0", known).members
  for member in members {
    number = member.vessel.to_int() else panic("it's named by its number")
    expect times(member.size, real[0]) == times(members[0].size, real[number])
  }
}
