test "a morning has time for two different things" {
  settled = night.night_after([:sense(:listen), :sense(:stairs), :call(:kit)])
  var morning = Morning.after(settled) else panic("one home is left")
  for pastime in [Pastime.outdoors, :outdoors, :lingering, :breakfast] { morning.spend(pastime) }

  expect morning.home == :annex
  expect morning.spent == [:outdoors, :lingering] and morning.is_over()
}
