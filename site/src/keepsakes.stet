// The six things that can be carried through the dark, to somebody in another home.
import json { Json }
import ./homes { Home, Name }
import ./morning { Pastime }

pub table Keepsake | title: Str          | recipient: Name | destination: Home {
  penny            | "Col’s penny"       | :kit            | :annex
  note             | "The BURNT note"    | :anselm         | :avenue
  feather          | "A heron’s feather" | :mam            | :terrace
  clip             | "A bicycle clip"    | :bosun          | :cottage
  salt             | "A twist of salt"   | :anselm         | :boat
  comb             | "Josie’s comb"      | :bernie         | :bakery
}

pub Keepsake is Json

pub table lies_in(keepsake: Keepsake, home: Home) -> Bool {
  :penny   | :terrace or :annex            => true
  :note    | :bakery or :boat or :avenue   => true
  :feather | :terrace or :boat             => true
  :clip    | :boat or :avenue or :cottage  => true
  :salt    | :boat or :cottage or :annex   => true
  :comb    | :terrace or :bakery or :annex => true
  _        | _                             => false
}

// The keepsake that a pastime earns.
pub table earned_by(home: Home, pastime: Pastime) -> Keepsake? {
  :terrace | :lingering => :penny
  :bakery  | :breakfast => :note
  :boat    | :outdoors  => :feather
  :avenue  | :outdoors  => :clip
  :cottage | :breakfast => :salt
  :annex   | :breakfast => :comb
  _        | _          => none
}

// A keepsake lies in the home that it's for, and whoever gets it lives there.
claim every keepsake: Keepsake {
  lies_in(keepsake, keepsake.destination)
    and keepsake.destination.answer(:call(keepsake.recipient)) == :voice(keepsake.recipient)
}

// Whom a keepsake is for, and where it lies. Homes go by age.
pub fn Keepsake.directions(self) -> Text {
  ages = Home.all.filter(home => lies_in(self, home)).map(home => "{home.age}")
  listed = "{ages[..ages.size - 1].join(", ")} and {ages[ages.size - 1]}"
  "For {@recipient.spoken}, at {@destination.age}. Lies in {listed}."
}

expect Keepsake.all.map(keepsake => keepsake.directions()) == [
  "For Kit, at 84. Lies in 7 and 84.",
  "For Anselm, at 43. Lies in 20, 29 and 43.",
  "For Mam, at 7. Lies in 7 and 29.",
  "For Bosun, at 66. Lies in 29, 43 and 66.",
  "For Anselm, at 29. Lies in 29, 66 and 84.",
  "For Bernie, at 20. Lies in 7, 20 and 84.",
]
