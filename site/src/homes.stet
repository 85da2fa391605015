// The six homes, what can be tried in the dark, and what each home would answer.
import json { Json }
import ./keepsakes { Keepsake, lies_in }

// The homes are in the order that they were lived in.
pub table Home | age: Int | title: Str         | company: Str {
  terrace      | 7        | "Gasworks Terrace" | "Mam and Col"
  bakery       | 20       | "Over the bakery"  | "Bernie"
  boat         | 29       | "The narrowboat"   | "Anselm"
  avenue       | 43       | "Larch Avenue"     | "Anselm and Josie"
  cottage      | 66       | "Shingle End"      | "Bosun"
  annex        | 84       | "The garden room"  | "Josie and Kit"
}

pub Home is Json

pub type Sense = stairs | paces | switch | covers | bed | floor | listen | breathe

pub table Name | spoken: Str {
  mam          | "Mam"
  bernie       | "Bernie"
  anselm       | "Anselm"
  josie        | "Josie"
  bosun        | "Bosun"
  kit          | "Kit"
}

pub type Reach = sense(Sense) | call(Name) | pillow(Keepsake)
pub Reach is Json

// These are in the order of their buttons: the senses, the names, and then the pillow. That order
// breaks ties between equally short ways back, in way.stet.
pub const all_reaches: List<Reach> = Sense.all.map(sense => Reach.sense(sense))
  + Name.all.map(name => Reach.call(name))
  + Keepsake.all.map(keepsake => Reach.pillow(keepsake))

pub type Sensation =
  | thirteen_stairs
  | four_stairs
  | three_paces
  | five_paces
  | pull_cord
  | matchbox
  | wall_switch
  | quilt
  | overcoat
  | someone_warm
  | edge_of_bed
  | lino
  | boards
  | trains
  | water
  | bread
  | tar
  | voice(Name)
  | silence(Name)
  | found(Keepsake)
  | missing(Keepsake)

pub fn Home.answer(self, reach: Reach) -> Sensation {
  match reach {
    :sense(sense) => sensed(sense, self)
    :call(name) => if lives_in(name, self) { :voice(name) } else { :silence(name) }
    :pillow(keepsake) => if lies_in(keepsake, self) { :found(keepsake) } else { :missing(keepsake) }
  }
}

table sensed(sense: Sense, home: Home) -> Sensation {
  :stairs  | :boat or :annex     => :four_stairs
  :stairs  | _                   => :thirteen_stairs
  :paces   | :bakery or :cottage => :five_paces
  :paces   | _                   => :three_paces
  :switch  | :boat               => :matchbox
  :switch  | :avenue             => :wall_switch
  :switch  | _                   => :pull_cord
  :covers  | :bakery             => :overcoat
  :covers  | _                   => :quilt
  :bed     | :bakery or :annex   => :edge_of_bed
  :bed     | _                   => :someone_warm
  :floor   | :terrace            => :lino
  :floor   | _                   => :boards
  :listen  | :terrace or :bakery => :trains
  :listen  | _                   => :water
  :breathe | :boat or :cottage   => :tar
  :breathe | _                   => :bread
}

table lives_in(name: Name, home: Home) -> Bool {
  :mam    | :terrace          => true
  :bernie | :bakery           => true
  :anselm | :boat or :avenue  => true
  :josie  | :avenue or :annex => true
  :bosun  | :cottage          => true
  :kit    | :annex            => true
  _       | _                 => false
}

// No two homes are from the same age, and any two can be told apart without calling out.
claim every one: Home {
  every other: Home {
    one == other
      or (one.age != other.age and any sense: Sense { sensed(sense, one) != sensed(sense, other) })
  }
}

// A sensation answers only one reach, so the stairs can't be answered with a smell.
pub proof fn answers_one_reach(home: Home, reach: Reach, other_home: Home, other_reach: Reach) {
  claim if home.answer(reach) == other_home.answer(other_reach) { reach == other_reach }
}

test "a name is answered in just the homes that are said to have them" (home: Home, name: Name) {
  expect (home.answer(:call(name)) == :voice(name)) == home.company.contains(name.spoken)
}
