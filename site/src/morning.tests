import ./homes { Reach }

pub table way_to(home: Home) -> List<Reach> {
  :terrace => [:sense(:stairs), :sense(:paces), :sense(:switch)]
  :bakery  => [:sense(:stairs), :sense(:listen), :call(:bernie)]
  :boat    => [:sense(:paces), :sense(:floor), :sense(:switch)]
  :avenue  => [:sense(:stairs), :sense(:paces), :call(:anselm)]
  :cottage => [:sense(:switch), :sense(:bed), :call(:bosun)]
  :annex   => [:sense(:paces), :sense(:switch), :call(:josie)]
}

pub fn morning_in(home: Home) -> Morning {
  Morning.after(night.night_after(way_to(home))) else panic("one home is left")
}

test "a morning has time for two different things" {
  var morning = morning_in(:annex)
  for pastime in [Pastime.outdoors, :outdoors, :lingering, :breakfast] { morning.spend(pastime) }

  expect morning.home == :annex
  expect morning.spent == [:outdoors, :lingering] and morning.is_over()
}
