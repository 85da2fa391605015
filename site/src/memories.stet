// What the sleeper remembers of each home. Each line puts one of that home's answers into words.
import ./homes { Home, Sense }

pub fn recollection(home: Home) -> Text { Sense.all.map(sense => memory(home, sense)).join(" ") }

pub table memory(home: Home, sense: Sense) -> Str {
  :terrace | :stairs  => "You learned to count on its thirteen stairs."
  :terrace | :paces   => "The door was three paces, if you took giant ones."
  :terrace | :switch  => "Mam tied a cotton reel to the light cord so you could reach."
  :terrace | :covers  => "The quilt was new, and made of everybody’s old clothes."
  :terrace | :bed     => "Col slept beside you, warm as a brick."
  :terrace | :floor   => "The lino was so cold that you dressed in bed."
  :terrace | :listen  => "Coal trains shunted all night behind the yard."
  :terrace | :breathe => "Tomorrow’s bread was always rising by the range."

  :bakery  | :stairs  => "It was thirteen stairs up, shoes in hand."
  :bakery  | :paces   => "The door was five paces off, through Bernie’s things."
  :bakery  | :switch  => "The light cord was lengthened with a stocking."
  :bakery  | :covers  => "You were too proud for the quilt, and slept under an overcoat."
  :bakery  | :bed     => "The bed was so narrow it was all edge."
  :bakery  | :floor   => "Flour came up between the boards."
  :bakery  | :listen  => "The night trains left for London without you."
  :bakery  | :breathe => "Everything you owned smelled of bread."

  :boat    | :stairs  => "Four steps went up to the stern and the weather."
  :boat    | :paces   => "The door was three paces, sideways."
  :boat    | :switch  => "Light meant an oil lamp and damp matches."
  :boat    | :covers  => "Mam posted the quilt, instead of saying she approved."
  :boat    | :bed     => "Anselm slept against the hull to keep you warm."
  :boat    | :floor   => "He laid the boards himself, twice."
  :boat    | :listen  => "The water was an inch from your ear."
  :boat    | :breathe => "You never got the tar out of anything."

  :avenue  | :stairs  => "There was something left on each of the thirteen stairs."
  :avenue  | :paces   => "You could do the three paces to the door before Josie’s second cough."
  :avenue  | :switch  => "There was a proper switch on the wall, and a mortgage."
  :avenue  | :covers  => "The quilt had been a tent, a sickbed and a cape."
  :avenue  | :bed     => "Anselm lay warm and diagonal."
  :avenue  | :floor   => "You gave a whole August to sanding the boards."
  :avenue  | :listen  => "Water burbled in the fish tank on the landing."
  :avenue  | :breathe => "Those were the years he was getting good at bread."

  :cottage | :stairs  => "Thirteen steps went down to the beach."
  :cottage | :paces   => "The door was five paces away, with nothing to trip on."
  :cottage | :switch  => "You hung a holed stone on the light cord."
  :cottage | :covers  => "You had the whole quilt, and did not want it."
  :cottage | :bed     => "Bosun was not allowed on the bed, and kept it warm."
  :cottage | :floor   => "No broom could get the sand out of the boards."
  :cottage | :listen  => "The water went over the stones all night."
  :cottage | :breathe => "The walls were black with tar against the gales."

  :annex   | :stairs  => "There are four steps to the kitchen, and a rail you did not ask for."
  :annex   | :paces   => "The door is three paces, with the stick."
  :annex   | :switch  => "The white cord is the light, and the red one is Josie."
  :annex   | :covers  => "The quilt is more mending than quilt."
  :annex   | :bed     => "The bed is a single, with an edge on either hand."
  :annex   | :floor   => "They took your rugs off the boards, in case you fell."
  :annex   | :listen  => "Water trickles in Kit’s frog pond."
  :annex   | :breathe => "A machine makes bread in the night, unasked."
}
