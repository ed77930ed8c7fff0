// The steps which show that a chain needn't be parsed to its end.
part of reading

proof fn settled_hops_are_enough(settings: Settings, hops: [Hop], count: Size) {
  require count <= hops.size and is_settled(settings, hops[..count])
  claim walk(settings, hops[..count]) == walk(settings, hops)

  walk.nothing_beyond_matters(settings, hops[..count], hops)
}

proof fn whole_or_settled_is_enough(settings: Settings, hops: [Hop], all: [[u8]]) {
  require hops.size == all.size or is_settled(settings, hops)
  claim are_enough_hops(settings, hops, all)

  prove every whole: List<Hop> {
    if whole.size == all.size
        and hops.is_prefix_of(whole)
        and walk(settings, whole) returns verdict {
      walk(settings, hops) == verdict
    }
  } by {
    if hops.size < whole.size { settled_hops_are_enough(settings, whole, hops.size) }
  }
}
