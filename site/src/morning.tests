import ./homes { Reach }
import ./keepsakes { Keepsake }

pub table way_to(home: Home) -> List<Reach> {
  :terrace => [:sense(:stairs), :sense(:paces), :sense(:switch)]
  :bakery  => [:sense(:stairs), :sense(:listen), :call(:bernie)]
  :boat    => [:sense(:paces), :sense(:floor), :sense(:switch)]
  :avenue  => [:sense(:stairs), :sense(:paces), :call(:anselm)]
  :cottage => [:sense(:switch), :sense(:bed), :call(:bosun)]
  :annex   => [:sense(:paces), :sense(:switch), :call(:josie)]
}

pub fn morning_in(home: Home) -> Morning {
  Morning.after(night.night_after(way_to(home))) else panic("one home is left")
}

pub table way_to_give(keepsake: Keepsake) -> List<Reach> {
  :penny   => [:sense(:listen), :sense(:switch), :pillow(:penny)]
  :note    => [:sense(:stairs), :sense(:paces), :pillow(:note)]
  :feather => [:sense(:stairs), :sense(:paces), :pillow(:feather)]
  :clip    => [:sense(:switch), :sense(:bed), :pillow(:clip)]
  :salt    => [:pillow(:salt), :sense(:stairs), :sense(:switch)]
  :comb    => [:pillow(:comb), :sense(:bed), :sense(:stairs)]
}

// A morning that offers all four pastimes.
pub fn gift_morning_in(home: Home) -> Morning {
  keepsake =
    Keepsake.all.first_where(one => one.destination == home) else panic("each home has one")
  Morning.after(night.night_after(way_to_give(keepsake), keepsake: keepsake))
    else panic("one home is left")
}

test "a morning has time for two different things" {
  var morning = morning_in(:annex)
  for pastime in [Pastime.outdoors, :outdoors, :lingering, :breakfast] { morning.spend(pastime) }

  expect morning.home == :annex
  expect morning.spent == [:outdoors, :lingering] and morning.is_over()
}

test "a gift takes one of the morning's two turns, and is given only once" {
  home = each(Home.all)
  var morning = gift_morning_in(home)
  for pastime in [Pastime.gift, :gift, :outdoors, :breakfast] { morning.spend(pastime) }

  expect morning.home == home and morning.spent == [:gift, :outdoors]
}

test "there's no gift without a keepsake, or if it wasn't found, or in another home that has it" {
  (stairs, switch) = (Reach.sense(:stairs), Reach.sense(:switch))
  tonight = each(
    night.night_after(way_to(:terrace)),
    night.night_after(way_to(:terrace), keepsake: :feather),
    night.night_after([:pillow(:clip), stairs, switch], keepsake: :clip),
  )
  var morning = Morning.after(tonight) else panic("one home is left")
  morning.spend(:gift)
  expect not morning.offers(:gift) and morning.spent == []
}
