// The words of the night. A sensation's prose has to be true of every home that gives it, and must
// not give away which of them this is.
import ./homes { Home, Name, Reach, Sensation }
import ./keepsakes { Keepsake }
import ./memories { memory }

pub const waking = "You wake, and it is perfectly dark. You have not yet remembered how old you are. There have been six homes, and for the moment the walls of all six are standing round the bed, waiting to see what you will reach for."

pub const advice = "The dark gives whichever answer fits the most homes, and the rest are gone for the night. To remember a home before you risk it, choose it under the plans."

pub fn label(reach: Reach) -> Text {
  match reach {
    :sense(:stairs) => "Count the stairs"
    :sense(:paces) => "Pace to the door"
    :sense(:switch) => "Feel for a switch"
    :sense(:covers) => "Feel the covers"
    :sense(:bed) => "Reach across the bed"
    :sense(:floor) => "Put a foot down"
    :sense(:listen) => "Lie still and listen"
    :sense(:breathe) => "Breathe in"
    :call(name) => "Call {name.spoken}"
    :pillow(_) => "Feel under the pillow"
  }
}

// A sensation in a word or two, to go on its button.
pub table gist(sensation: Sensation) -> Str {
  :thirteen_stairs => "thirteen"
  :four_stairs     => "four"
  :three_paces     => "three"
  :five_paces      => "five"
  :pull_cord       => "a cord"
  :matchbox        => "matches"
  :wall_switch     => "a switch"
  :quilt           => "the quilt"
  :overcoat        => "an overcoat"
  :someone_warm    => "warmth"
  :edge_of_bed     => "the edge"
  :lino            => "lino"
  :boards          => "boards"
  :trains          => "trains"
  :water           => "water"
  :bread           => "bread"
  :tar             => "tar"
  :voice(_)        => "a voice"
  :silence(_)      => "silence"
  :found(_)        => "it’s there"
  :missing(_)      => "it isn’t there"
}

pub table prose(sensation: Sensation) -> Str {
  :thirteen_stairs   => "You send your feet down ahead of you, counting. Eleven. Twelve. Thirteen, and the ground arrives just when you expect it. So many stairs have been thirteen. You climb back to bed no older and no younger."
  :four_stairs       => "One, two, three, four, and your foot goes looking for a fifth and is jolted by level ground. Was that up or down? It is hardly a staircase at all, only enough to make one place into two."
  :three_paces       => "Hands out, like someone carrying a tray. One, two, three, and your knuckles meet the door. A small room, then. You have mostly been happy in small rooms."
  :five_paces        => "One, two, three, and no door. Four, and the dark is as wide as a field. At five the latch knocks against your wrist, and you hold on to it a while before you go back."
  :pull_cord         => "Your hand goes up by itself, and a cord brushes the back of it, with a knot in the end. It swings away. You wait with your fingers open, but it will not be caught until you know whose it is."
  :matchbox          => "No switch, and no wire for one. Your fingers walk along a ledge and find a box of matches, soft at the corners. You shake it. There is one left."
  :wall_switch       => "Wallpaper, wallpaper, the edge of a taped-up drawing, and then a square of plastic: a switch, exactly where a sensible person would have put it."
  :quilt             => "Patchwork. You follow a seam with your thumb, from corduroy to shirting to the slippery bit that was somebody’s wedding. It is Mam’s quilt. But then it has followed you nearly everywhere."
  :overcoat          => "Rough wool, and then a button. A sleeve. You are sleeping under an overcoat, and there is a bus ticket in the pocket."
  :someone_warm      => "You slide a hand out, slowly, ready for nothing. Warm. Somebody’s back, or the bedclothes over it, rising and falling. You do not dare feel any further. It is enough, for now, that it is somebody."
  :edge_of_bed       => "Sheet, more sheet, and then your hand goes over the edge into the air. A bed for one. You wait to find out whether that is freedom or the other thing."
  :lino              => "Lino, so cold that it feels wet. Your foot only just reaches it, and you have to slide half out of bed to be sure."
  :boards            => "Bare boards. One of them gives a little and says what it always says. You have known that note for years, though you could not say which years."
  :trains            => "Your own blood, at first. Then, a long way off, iron taking up the slack of iron: trains. Somebody is awake out there with a lamp, and knows just where they are."
  :water             => "Under the silence there is water, moving a little, saying the same small thing over. It might be a great deal of it far away, or a very little close by."
  :bread             => "Yeast, and warmth. Somewhere in the house there is bread on its way. Whoever they are, the people here believe in the morning."
  :tar               => "Tar, wet rope, a stove gone out. It is the smell of somewhere that has to be kept dry on purpose, and you breathe it down to the bottom."

  :silence(:mam)     => "“Mam?” It comes out in a much older voice than you meant. You listen for the bedsprings, and her feet on the landing. You listen for a good while longer than it would have taken."
  :silence(:bernie)  => "“Bernie? Are you awake?” She always was. You leave a gap for her, the length of a rude remark, and the dark leaves it empty."
  :silence(:anselm)  => "“Anselm.” You say it quietly, as you would to someone very near. It is a good name to say. It goes out into the room, and nothing in the room turns over."
  :silence(:josie)   => "“Josie?” Nothing. Either she has grown up and gone, or she has not been thought of yet. It is odd how alike the two feel."
  :silence(:bosun)   => "“Bosun. Here, boy.” You hold still for the thump of the tail. Your hand has gone out to the height of his head, and after a time you bring it in again."
  :silence(:kit)     => "“Kit?” No feet come running. Already you are not sure where you got the name. It seems a nice one. Somebody ought to use it, one day."

  :voice(:mam)       => "“Mam?” And up through the floor, cross and close and alive: “What is it now?”"
  :voice(:bernie)    => "“Bernie? Are you awake?” A long groan from across the room. “I am dead,” says Bernie. “Put the kettle on.”"
  :voice(:anselm)    => "“Anselm.” The whole bed shifts. “Mm,” he says, from the bottom of sleep. “I’m here. Where else would I be?” You decide not to tell him."
  :voice(:josie)     => "“Josie?” A pause, and then, through a wall, too thick with sleep to be any age at all: “Mum? It’s the middle of the night.”"
  :voice(:bosun)     => "“Bosun.” Thump, says the dark. Thump, thump, thump."
  :voice(:kit)       => "“Kit?” There is breathing at the keyhole. “I’m not allowed to wake you,” it says, “so I’ve been waiting.”"

  :found(:penny)     => "You work a hand in under your own head, and it is there: the penny, with the king nearly worn off it. It is still warm, and not from you. You shut your fist."
  :found(:note)      => "Something crackles under your ear. It is there: the note, folded once, and gone clear in one corner with butter. You do not need a light to read it. You shut your fist."
  :found(:feather)   => "Nothing, you think, and then the nothing has a spine. It is there: the feather, as long as your hand. You stroke it the wrong way, and mend it, and hold on."
  :found(:clip)      => "A cold curve, like a horseshoe for a very light horse. It is there: the clip, still sprung to the size of one ankle. You put it round your wrist, where it cannot get away."
  :found(:salt)      => "Right at the back, a screw of paper no bigger than a tooth. It is there. You touch a finger to your tongue to be sure: salt. You close your hand on it, not too tightly."
  :found(:comb)      => "Something bites you, gently, all in a row. It is there: the comb. You run a thumbnail down it and it plays its one small scale. You keep hold of it."

  :missing(:penny)   => "You sweep a hand from corner to corner, as you once did after a tooth. No penny. It has been spent already, or else it is still going round in other people’s pockets."
  :missing(:note)    => "You lift the pillow and listen for paper. No note. You can see the five capitals perfectly well, but that is not the same as having them."
  :missing(:feather) => "There are hundreds inside the pillow, and you can feel every quill. But underneath it, no feather. The heron has taken it back."
  :missing(:clip)    => "You feel for the cold of it, and the sheet is the same temperature all over. No clip. Somewhere a trouser leg is flapping, very near the chain."
  :missing(:salt)    => "You go over the sheet with a wet fingertip, hoping for a single grain. No salt. Whoever sleeps here will have to do without being told."
  :missing(:comb)    => "Your fingers go in ready for the teeth, and come out on the other side. No comb. You will have to meet the morning as you are."
}

pub table denial(home: Home) -> Str {
  :terrace => "Not Gasworks Terrace."
  :bakery  => "Not over the bakery."
  :boat    => "Not the narrowboat."
  :avenue  => "Not Larch Avenue."
  :cottage => "Not Shingle End."
  :annex   => "Not the garden room."
}

// Why this reach ruled the home out.
pub fn farewell(home: Home, reach: Reach) -> Str {
  match reach {
    :sense(sense) => memory(home, sense)
    :call(name) => if home.answer(reach) is :voice(_) {
      unanswered(name, home)
    } else {
      absence(name)
    }
    :pillow(keepsake) => if home.answer(reach) is :found(_) {
      whereabouts(keepsake, home)
    } else {
      under_the_pillow(home)
    }
  }
}

table unanswered(name: Name, home: Home) -> Str {
  :mam    | _       => "Mam could hear you think of getting up."
  :bernie | _       => "Bernie would have thrown a shoe."
  :anselm | :boat   => "Anselm was never more than an arm away."
  :anselm | _       => "Anselm would have gone down to check the doors."
  :josie  | :avenue => "Josie would have said she wasn’t reading."
  :josie  | _       => "Josie sleeps with one ear open for you."
  :bosun  | _       => "Bosun came even when you hadn’t called."
  :kit    | _       => "Kit needs very little excuse."
}

table absence(name: Name) -> Str {
  :mam    => "Mam never spent a night there."
  :bernie => "There was no Bernie in it, and it was quieter for that."
  :anselm => "Anselm never saw it."
  :josie  => "Josie never had a bed there."
  :bosun  => "There was no dog, though it needed one."
  :kit    => "Nobody there had heard of Kit."
}

// How a keepsake comes to be in a home that it lies in.
table whereabouts(keepsake: Keepsake, home: Home) -> Str {
  :penny   | :terrace => "The penny was always there, where Col could count it."
  :penny   | _        => "The penny would be there, home from Australia at last."
  :note    | :bakery  => "The note was there, with all the other mornings’ notes."
  :note    | :boat    => "The note was there, keeping your place in a damp book."
  :note    | _        => "The note was there, having turned up in the move."
  :feather | :terrace => "The feather would have been there, with your other valuables."
  :feather | _        => "The feather was there, out of the way of the stove."
  :clip    | :boat    => "The clip was there, since a boat has nowhere else to put things."
  :clip    | :avenue  => "The clip was there, while Anselm turned out the hall for it."
  :clip    | _        => "The clip was there, on the nights it was not in the drawer."
  :salt    | :boat    => "The salt was there, in the one dry place aboard."
  :salt    | :cottage => "The salt was there, as it was in everything."
  :salt    | _        => "The salt would be there, where the doctor will not look."
  :comb    | :terrace => "The comb would have been there, hidden from Mam."
  :comb    | :bakery  => "The comb would have been there, or Bernie would have had it."
  :comb    | _        => "The comb would be there, so that you can be ready first."
}

// What a home has there in place of the keepsake.
table under_the_pillow(home: Home) -> Str {
  :terrace => "You would have found only your vest, put there to warm."
  :bakery  => "You would have found only the rent, or most of it."
  :boat    => "You would have found only the key to the locks."
  :avenue  => "You would have found only a list, and the pencil."
  :cottage => "You would have found only a biscuit that Bosun was saving."
  :annex   => "You would find only a handkerchief and a peppermint."
}

pub fn bedtime(keepsake: Keepsake) -> Text {
  "{keepsake.title} went under the pillow. {keepsake.directions()}"
}

pub fn out_of_reach(keepsake: Keepsake) -> Text {
  "The {keepsake.name} can’t reach {keepsake.recipient.spoken} tonight."
}

pub table remaining(homes: Int) -> Str {
  6    => "It could be any of six homes."
  5    => "Five homes are still standing."
  4    => "Four homes are still standing."
  3    => "Three homes are still standing."
  2    => "It is one of two."
  else => "Only one is left."
}
