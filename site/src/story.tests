import ./morning { way_to, way_to_give }

fn moves_of(
  reaches: [Reach],
  pastimes: List<Pastime>? = none,
  held: Home? = none,
  keepsake: Keepsake? = none,
) -> Moves {
  Moves {
    reaches,
    is_light: pastimes is not none,
    pastimes: pastimes else [],
    held,
    is_recalling: false,
    keepsake,
  }
}

test "moves are replayed to the answers, the held home and the pastimes that they had" {
  dark = Story.replay(moves_of([:sense(:stairs), :call(:mam)], held: :cottage))
  expect dark?.tonight.steps.map(step => step.sensation) == [:thirteen_stairs, :silence(:mam)]
  expect dark?.tonight.possible == [:bakery, :avenue, :cottage] and dark?.held == :cottage

  light = Story.replay(moves_of(way_to(:avenue), pastimes: [:outdoors, :lingering]))
  expect light?.today?.home == :avenue and light?.today?.spent == [:outdoors, :lingering]
}

test "moves that the rules couldn't have produced make no story" {
  (stairs, settled) = (Reach.sense(:stairs), way_to(:avenue))
  moves = each(
    moves_of([:call(:mam), :call(:bernie)]),
    moves_of([stairs, stairs]),
    moves_of(settled + [:sense(:breathe)]),
    moves_of(List.filled(100_000, stairs)),
    moves_of([stairs], held: :boat),
    moves_of([stairs], pastimes: []),
    Moves { ..moves_of([stairs]), pastimes: [:lingering] },
    Moves { ..moves_of(settled), pastimes: [:lingering] },
    moves_of(settled, pastimes: [:lingering, :lingering]),
    moves_of(settled, pastimes: [:lingering, :breakfast, :outdoors]),
    moves_of(settled, pastimes: [:gift]),
    moves_of(settled, pastimes: [], held: :avenue),
    moves_of([stairs, :call(:mam)], keepsake: :salt),
    moves_of([:pillow(:salt)]),
    moves_of([:pillow(:salt)], keepsake: :comb),
    moves_of(way_to(:terrace), pastimes: [:gift], keepsake: :feather),
    moves_of(way_to_give(:feather), pastimes: [:gift, :gift], keepsake: :feather),
  )
  expect Story.replay(moves) is none
}

test "a keepsake can be changed or taken out until the first reach, which fixes it" {
  var story = Story()
  story.hold(:boat)
  for choice in [some(Keepsake.salt), none, :comb, :penny] {
    story.choose(choice)
    expect story.tonight.keepsake == choice and story.held == :boat
  }

  expect story.dare(:sense(:paces))
  story.choose(each(none, some(Keepsake.salt)))
  expect story.tonight.keepsake == :penny and story.tonight.steps.size == 1
}

test "a keepsake is still carried after any morning but one in which it's given" {
  keepsake = each(Keepsake.all)
  kept = Story.replay(
    moves_of(way_to_give(keepsake), pastimes: [:lingering, :outdoors], keepsake: keepsake)
  )
  expect kept is some(story) and story.still_carried() == keepsake

  given = Story.replay(moves_of(way_to_give(keepsake), pastimes: [:gift], keepsake: keepsake))
  expect given is some(story) and story.still_carried() is none
}
