// The six things that can be carried through the dark, to somebody in another home.
import json { Json }
import ./homes { Home, Name }

pub table Keepsake | title: Str          | recipient: Name | destination: Home {
  penny            | "Col’s penny"       | :kit            | :annex
  note             | "The BURNT note"    | :anselm         | :avenue
  feather          | "A heron’s feather" | :mam            | :terrace
  clip             | "A bicycle clip"    | :bosun          | :cottage
  salt             | "A twist of salt"   | :anselm         | :boat
  comb             | "Josie’s comb"      | :bernie         | :bakery
}

pub Keepsake is Json

pub table lies_in(keepsake: Keepsake, home: Home) -> Bool {
  :penny   | :terrace or :annex            => true
  :note    | :bakery or :boat or :avenue   => true
  :feather | :terrace or :boat             => true
  :clip    | :boat or :avenue or :cottage  => true
  :salt    | :boat or :cottage or :annex   => true
  :comb    | :terrace or :bakery or :annex => true
  _        | _                             => false
}

// A keepsake lies in the home that it's for, and whoever gets it lives there.
claim every keepsake: Keepsake {
  lies_in(keepsake, keepsake.destination)
    and keepsake.destination.answer(:call(keepsake.recipient)) == :voice(keepsake.recipient)
}
