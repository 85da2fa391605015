import ./helpers/reading { mentions }

// Homes that give the same answer remember it differently, and these are the words that tell their
// memories apart. They're in the order of the senses.
table telltales(home: Home) -> List<Text> {
  :terrace => ["learned to count", "giant", "cotton reel", "was new", "Col", "dressed in bed", "coal", "range"]
  :bakery  => ["shoes in hand", "Bernie", "stocking", "too proud", "narrow", "flour", "London", "you owned"]
  :boat    => ["stern", "sideways", "oil lamp", "posted", "hull", "laid", "your ear", "never got"]
  :avenue  => ["something left", "cough", "mortgage", "tent", "diagonal", "sanding", "fish tank", "getting good"]
  :cottage => ["beach", "nothing to trip on", "holed stone", "whole quilt", "Bosun", "sand", "stones", "gales"]
  :annex   => ["rail", "stick", "white cord", "mending", "single", "rugs", "Kit", "machine"]
}

test "each memory is its own home's, and no other's" {
  (home, sense) = (each(Home.all), each(Sense.all))
  telltale = telltales(home)[Int(sense)]
  expect Home.all.filter(other => mentions(memory(other, sense), telltale)) == [home]
  expect mentions(recollection(home), telltale)
}
