import ./morning { way_to }

fn moves_of(reaches: [Reach], pastimes: List<Pastime>? = none, held: Home? = none) -> Moves {
  Moves {
    reaches,
    is_light: pastimes is not none,
    pastimes: pastimes else [],
    held,
    is_recalling: false,
  }
}

test "moves are replayed to the answers, the held home and the pastimes that they had" {
  dark = Story.replay(moves_of([:sense(:stairs), :call(:mam)], held: :cottage))
  expect dark?.tonight.steps.map(step => step.sensation) == [:thirteen_stairs, :silence(:mam)]
  expect dark?.tonight.possible == [:bakery, :avenue, :cottage] and dark?.held == :cottage

  light = Story.replay(moves_of(way_to(:avenue), pastimes: [:outdoors, :lingering]))
  expect light?.today?.home == :avenue and light?.today?.spent == [:outdoors, :lingering]
}

test "moves that the rules couldn't have produced make no story" {
  (stairs, settled) = (Reach.sense(:stairs), way_to(:avenue))
  moves = each(
    moves_of([:call(:mam), :call(:bernie)]),
    moves_of([stairs, stairs]),
    moves_of(settled + [:sense(:breathe)]),
    moves_of(List.filled(100_000, stairs)),
    moves_of([stairs], held: :boat),
    moves_of([stairs], pastimes: []),
    Moves { ..moves_of([stairs]), pastimes: [:lingering] },
    Moves { ..moves_of(settled), pastimes: [:lingering] },
    moves_of(settled, pastimes: [:lingering, :lingering]),
    moves_of(settled, pastimes: [:lingering, :breakfast, :outdoors]),
    moves_of(settled, pastimes: [:gift]),
    moves_of(settled, pastimes: [], held: :avenue),
  )
  expect Story.replay(moves) is none
}
