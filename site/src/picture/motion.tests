import ../night { night_after }

test "a plan is rubbed out steadily, and later reaches never bring it back" (gaps: List<u8>) {
  var tonight = night_after([:sense(:floor)]), motion = Motion(), before = 0.0
  for index, gap in gaps {
    motion.advance(Cue { night: tonight }, F64(gap) / 100.0)
    expect motion.erased(tonight, :terrace) >= before
    expect tonight.possible.all(home => motion.erased(tonight, home) == 0.0)
    before = motion.erased(tonight, :terrace)
    _ = tonight.dare(homes.all_reaches[index % homes.all_reaches.size])
  }

  motion.advance(Cue { night: tonight }, 4.0)
  expect motion.erased(tonight, :terrace) == 1.0
}
