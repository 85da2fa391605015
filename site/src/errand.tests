import ./night { all_nights, night_after }

// How many nights end with each gift. A separate program counted them from the table of
// keepsakes that's in README.md.
table gifts_with(keepsake: Keepsake) -> Int {
  :penny   => 66
  :note    => 92
  :feather => 127
  :clip    => 41
  :salt    => 196
  :comb    => 58
}

test "every keepsake can be given, and is stranded just when no night that goes on from here gives it" {
  set_time_limit(2m)
  keepsake = each(Keepsake.all)
  nights = all_nights(keepsake: keepsake)
  giving = nights.filter(night => brings_gift(night)).map(night => night.reaches())
  expect giving.size == gifts_with(keepsake)

  on_the_way =
    Set.of(giving.flat_map(run => List.filled_by(run.size + 1, size => run[..size].list())))
  for night in nights {
    expect stranded(night) == if on_the_way.has(night.reaches()) { none } else { keepsake }
  }
}

test "the clip is stranded once it's found among three homes, although Shingle End stands" {
  night = night_after([:pillow(:clip)], keepsake: :clip)
  expect night.possible == [:boat, :avenue, :cottage] and is_found(night)
  expect stranded(night) == :clip and not is_too_late(night)
}

test "it's too late once every home that's left has the keepsake, if it hasn't been found" {
  early = night_after([:sense(:paces)], keepsake: :penny)
  expect not is_too_late(early) and stranded(early) is none
  late = night_after([:sense(:paces), :sense(:switch)], keepsake: :penny)
  expect is_too_late(late) and stranded(late) == :penny
  expect not is_too_late(night_after([:pillow(:penny)], keepsake: :penny))
}

test "a night with no keepsake has no gift, and nothing to be too late for" {
  for night in all_nights() {
    expect not brings_gift(night) and not is_too_late(night) and stranded(night) is none
  }
}
