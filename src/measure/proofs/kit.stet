// The lemmas behind the claims in kit.stet.
part of kit

// Vessels that are joined are found in the same family, and no others are.
proof fn Kit.shares_family(self, a: Text, b: Text) {
  claim if @family_with(a) is some(family) { family.has(b) == are_joined(b, a, @links) }
  claim if @family_with(b) is some(family) { family.has(a) == are_joined(b, a, @links) }
  claim if are_joined(b, a, @links) { identical(@family_with(a), @family_with(b)) }

  prove every family in @families {
    if family.has(a) or family.has(b) {
      (family.has(a) and family.has(b)) == are_joined(b, a, @links)
    }
  } by {
    if family.has(a) { family.is_all_joined_to(a, b, @links) }
    if family.has(b) { family.is_all_joined_to(b, a, @links) }
  }
}

proof fn measures_are_true(
  measures: [Measure],
  family: Family,
  source: Member,
  scale: Scale,
  links: [Link],
  truth: Truth,
) {
  require family.follows(links) and truth.bears_out_all(links) and family.members.has(source)
  require every measure in measures {
    family.member(measure.vessel) is some(member)
      and measure.half.value() == member.size.value() * scale.serves.value() * parts_in_one
  }

  claim are_true(measures, source.size, source.vessel, scale, truth)

  (size, held, serves) = (source.size.value(), truth.holds(source.vessel), scale.serves.value())
  prove every measure in measures {
    in_ratio(measure.half.value(), truth.half(measure.vessel, serves), size, held)
  } by {
    if family.member(measure.vessel) is some(member) {
      family.has_true_sizes(member, source, links, truth)
    }
  }
}

pub proof fn Kit.has_true_sizes(self, id: Text, source: Text, truth: Truth) {
  require @can_measure(id, source) and truth.bears_out_all(@links)
  claim @size_of(id) > 0 and @size_of(source) > 0
  claim in_ratio(@size_of(source), truth.holds(source), @size_of(id), truth.holds(id))

  @shares_family(id, source)
  if @family_with(id) is some(family)
      and family.member(source) is some(a)
      and family.member(id) is some(b) {
    family.has_true_sizes(a, b, @links, truth)
  }
}
