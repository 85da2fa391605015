import ./keepsakes { Keepsake }
import ./helpers/reading { mentions, people_in }
import ./telling

// What a reader should find in each morning. It's written by hand, and not taken from the prose's
// tables, so that a swap there shows.
data Landmarks { age: Str, people: Str, light: Str, ending: Str }

table landmarks(home: Home) -> Landmarks {
  :terrace => Landmarks { age: "seven", people: "Mam", light: "cotton reel and pull", ending: "works hooter" }
  :bakery  => Landmarks { age: "twenty", people: "Bernie", light: "stocking and pull", ending: "both late" }
  :boat    => Landmarks { age: "twenty-nine", people: "Anselm", light: "last match", ending: "Another boat" }
  :avenue  => Landmarks { age: "forty-three", people: "Josie", light: "Click", ending: "gate bangs" }
  :cottage => Landmarks { age: "sixty-six", people: "Bosun", light: "holed stone and pull", ending: "tide turns" }
  :annex   => Landmarks { age: "eighty-four", people: "Kit", light: "white cord", ending: "says Josie" }
}

// A few words of a pastime's invitation, and then of its passage.
table doings(home: Home, pastime: Pastime) -> (Str, Str) {
  :terrace | :lingering => ("frost with Col", "Col warms a penny")
  :terrace | :breakfast => ("down and have your hair done", "plaits")
  :terrace | :outdoors  => ("pegs", "pass the pegs")
  :terrace | :gift      => ("Mam the feather", "like a duchess")
  :bakery  | :lingering => ("Bernie about last night", "She tells it")
  :bakery  | :breakfast => ("burnt rolls", "two rolls")
  :bakery  | :outdoors  => ("milk float", "off after the milk float")
  :bakery  | :gift      => ("Bernie the comb", "Whose comb")
  :boat    | :lingering => ("light on the ceiling", "a net above the bed")
  :boat    | :breakfast => ("him make the coffee", "He grinds the beans")
  :boat    | :outdoors  => ("stern", "untie two ropes")
  :boat    | :gift      => ("Anselm the salt", "sees the salt")
  :avenue  | :lingering => ("Roman", "wreath of bay leaves")
  :avenue  | :breakfast => ("Anselm’s loaf", "give Josie the heel")
  :avenue  | :outdoors  => ("bicycle", "to the shed")
  :avenue  | :gift      => ("Anselm the note", "prop the note")
  :cottage | :lingering => ("Anselm’s drawer", "keep and not keep")
  :cottage | :breakfast => ("coffee his way", "It was salt")
  :cottage | :outdoors  => ("Bosun down to the sea", "astonished by the sea")
  :cottage | :gift      => ("Bosun the clip", "hold out the clip")
  :annex   | :lingering => ("Kit the quilt", "Kit points")
  :annex   | :breakfast => ("up and have your hair done", "with the comb")
  :annex   | :outdoors  => ("frogspawn", "tadpole")
  :annex   | :gift      => ("Kit the penny", "penny in Kit’s hand")
}

test "the light comes on by that home's own switch, at its age, and with its people" {
  home = each(Home.all)
  (told, due) = (opening(home), landmarks(home))
  expect Home.all.filter(other => mentions(told, landmarks(other).light)) == [home]
  expect told.contains("You are {due.age}.") or told.contains("You are {due.age},")
  expect people_in(told).join(" and ") == due.people
}

test "each pastime's passage is the one that it was invited to, in that home" {
  (home, pastime) = (each(Home.all), each(Pastime.all))
  (invited, done) = doings(home, pastime)
  for other_home in Home.all {
    for other in Pastime.all {
      is_same = other_home == home and other == pastime
      expect mentions(invitation(other_home, other), invited) == is_same
      expect mentions(passage(other_home, other), done) == is_same
    }
  }
}

test "each morning has its own ending" {
  home = each(Home.all)
  expect Home.all.filter(other => mentions(closing(home), landmarks(other).ending)) == [home]
}

test "nobody is in a morning who didn't live in that home" {
  home = each(Home.all)
  pastimes = Pastime.all.map(pastime => "{invitation(home, pastime)} {passage(home, pastime)}")
  whole = "{opening(home)} {pastimes.join(" ")} {closing(home)}"

  // These two are named only for what they left behind.
  present = whole.replace("Anselm’s drawer", "").replace("Col’s pyjamas", "")
  expect people_in(present).join(" and ") == home.company
}

test "after the frost with Col, the ending says who does up your button" {
  expect not mentions(passage(:terrace, :lingering), "she")
  expect people_in(closing(:terrace)) == ["Mam"]
}

// Who an ending is about, and the words that bring you to where it happens.
table parting(home: Home) -> (Str, Str) {
  :terrace => ("Mam", "at the back door")
  :bakery  => ("Bernie", "at the bakehouse door")
  :boat    => ("Anselm", "out to the bow")
  :avenue  => ("Anselm and Josie", "in the kitchen")
  :cottage => ("Bosun", "on the porch")
  :annex   => ("Josie", "in the garden")
}

// Any of three passages may come before an ending, so it can lean on none of them.
test "each ending says where it is and who is in it, and names them before any pronoun" {
  home = each(Home.all)
  (told, (people, place)) = (closing(home), parting(home))
  expect people_in(told).join(" and ") == people and mentions(told, place)

  before_any_name = people_in(told).map(name => told.cut_text(name).0).min_by(words => words.size)
  for pronoun in ["she", "her", "he", "him", "his", "they", "them", "both", "neither"] {
    expect not mentions(before_any_name else told, pronoun)
  }
}

// A gift may follow any of three passages too.
table place_of_giving(home: Home) -> Str {
  :terrace or :avenue or :cottage => "in the kitchen"
  :bakery                         => "in the attic"
  :boat                           => "on the galley table"
  :annex                          => "in your room"
}

test "each gift says where it is, what's given and to whom, and names them before any pronoun" {
  keepsake = each(Keepsake.all)
  (home, name) = (keepsake.destination, keepsake.recipient.spoken)
  told = passage(home, :gift)
  expect invitation(home, :gift) == "Give {name} the {keepsake.name}"
  expect Keepsake.all.filter(other => mentions(told, other.name)) == [keepsake]
  expect people_in(told).join(" and ") == name and mentions(told, place_of_giving(home))
  for pronoun in ["she", "her", "he", "him", "his", "they", "them"] {
    expect not mentions(told.cut_text(name).0, pronoun)
  }
}

test "each keepsake is earned by the one pastime that README.md names" {
  var earnings = List<Text>()
  for home in Home.all {
    for pastime in Pastime.all {
      if keepsakes.earned_by(home, pastime) is some(keepsake) {
        earnings.push("{keepsake.title}: {invitation(home, pastime)}")
      }
    }
  }

  expect earnings == [
    "Col’s penny: Melt a hole in the frost with Col",
    "The BURNT note: Go down and beg the burnt rolls",
    "A heron’s feather: Go up on the stern",
    "A bicycle clip: Watch them fetch the bicycle",
    "A twist of salt: Make the coffee his way",
    "Josie’s comb: Go up and have your hair done",
  ]
}

// The words by which a reader knows where you have something.
type Place = hand | wrist

table signs_of(place: Place) -> List<Text> {
  :hand  => ["your hand", "your fist", "hold on", "keep hold"]
  :wrist => ["your wrist"]
}

fn places_in(text: Str) -> List<Place> {
  Place.all.filter(place => signs_of(place).any(sign => mentions(text, sign)))
}

test "the morning finds each keepsake just where the night's last words left it" {
  keepsake = each(Keepsake.all)
  sentences = telling.prose(:found(keepsake)).split_text(". ").list()
  left = places_in(sentences[sentences.size - 1])
  expect left.size == 1 and places_in(still_with_you(keepsake)) == left
}
