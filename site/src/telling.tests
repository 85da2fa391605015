import ./homes { Sense, all_reaches }

// The word by which a reader would know each sensation.
table telltale(sensation: Sensation) -> Str {
  :thirteen_stairs               => "thirteen"
  :four_stairs                   => "four"
  :three_paces                   => "three"
  :five_paces                    => "five"
  :pull_cord                     => "cord"
  :matchbox                      => "matches"
  :wall_switch                   => "switch"
  :quilt                         => "quilt"
  :overcoat                      => "overcoat"
  :someone_warm                  => "warm"
  :edge_of_bed                   => "edge"
  :lino                          => "lino"
  :boards                        => "boards"
  :trains                        => "trains"
  :water                         => "water"
  :bread                         => "bread"
  :tar                           => "tar"
  :voice(name) or :silence(name) => name.name
}

test "a home's memories, and the prose for its answers, tell of the same things" {
  home = each(Home.all)
  for reach in all_reaches {
    word = telltale(home.answer(reach))
    expect prose(home.answer(reach)).lower_ascii().contains(word)
    if reach is :sense(_) {
      expect farewell(home, reach).lower_ascii().contains(word)
      expect gist(home.answer(reach)).contains(word)
    }
  }
}

test "a call rules a home out either for having that person, or for lacking them" {
  expect farewell(:boat, :call(:anselm)) == "Anselm was never more than an arm away."
  expect farewell(:cottage, :call(:anselm)) == "Anselm never saw it."
}
