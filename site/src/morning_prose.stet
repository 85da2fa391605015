// The words of the six mornings.
import ./homes { Home }
import ./keepsakes { Keepsake }
import ./morning { Pastime }

pub table opening(home: Home) -> Str {
  :terrace => "You catch the cotton reel and pull. Brown roses on the wallpaper, ferns of ice inside the window, your brother’s ear. You are seven. Nothing hurts anywhere. “Peg!” shouts Mam, up the stairs. “If that’s the light, I hope you’re paying for it.”"
  :bakery  => "You catch the stocking and pull. A bare bulb, a sloping ceiling, every garment Bernie owns. You are twenty, and have eleven shillings. “Mags,” says a heap in the other bed, “if you love me, put out the sun.”"
  :boat    => "The last match takes, and the lamp fills the cabin like a glass of beer. You are twenty-nine. The whole house leans a little as Anselm sits up and hits his head where he always does. “Good morning, Margarethe,” he says, giving it all four syllables."
  :avenue  => "Click. The ironing on the chair, the library books overdue, the wardrobe that never shut. You are forty-three, and it is a Tuesday. “Mum,” says Josie, through the wall, “I need to be a Roman by nine o’clock.”"
  :cottage => "You catch the holed stone and pull. White walls, one cup, one pair of glasses. You are sixty-six. There is the usual moment before you remember, and then you remember. Bosun, who has no name for you and has never needed one, lays his chin on your shin."
  :annex   => "You find the white cord, not the red, and pull. So these are your hands. You are eighty-four, and it is simply today, which you had not thought of. The door opens four inches. “Gran,” says Kit, “are you up, or just on?”"
}

pub table invitation(home: Home, pastime: Pastime) -> Str {
  :terrace | :lingering => "Melt a hole in the frost with Col"
  :terrace | :breakfast => "Go down and have your hair done"
  :terrace | :outdoors  => "Hold the pegs in the yard"
  :terrace | :gift      => "Give Mam the feather"
  :bakery  | :lingering => "Ask Bernie about last night"
  :bakery  | :breakfast => "Go down and beg the burnt rolls"
  :bakery  | :outdoors  => "Send her after the milk float"
  :bakery  | :gift      => "Give Bernie the comb"
  :boat    | :lingering => "Watch the light on the ceiling"
  :boat    | :breakfast => "Let him make the coffee"
  :boat    | :outdoors  => "Go up on the stern"
  :boat    | :gift      => "Give Anselm the salt"
  :avenue  | :lingering => "Make a Roman"
  :avenue  | :breakfast => "Try Anselm’s loaf"
  :avenue  | :outdoors  => "Watch them fetch the bicycle"
  :avenue  | :gift      => "Give Anselm the note"
  :cottage | :lingering => "Open Anselm’s drawer"
  :cottage | :breakfast => "Make the coffee his way"
  :cottage | :outdoors  => "Take Bosun down to the sea"
  :cottage | :gift      => "Give Bosun the clip"
  :annex   | :lingering => "Tell Kit the quilt"
  :annex   | :breakfast => "Go up and have your hair done"
  :annex   | :outdoors  => "Inspect the frogspawn"
  :annex   | :gift      => "Give Kit the penny"
}

pub table passage(home: Home, pastime: Pastime) -> Str {
  :terrace | :lingering => "Col warms a penny in his armpit and presses it to the pane. You take turns at the hole. There is the gasholder, and one pink cloud. He says that when he is big he will go to Australia, and you say he won’t. You let him have the longer turn, because he will."
  :terrace | :breakfast => "She stands you between her knees and plaits as if she were mooring something. “Hold still, I’m not hurting you.” She is. She gives you the heel of the loaf, which she says she doesn’t like. It will be thirty-six years before you hear yourself say the same, and put down the knife."
  :terrace | :outdoors  => "The sheets go up stiff as doors. You pass the pegs one at a time, to make it last. Between two sheets, where she thinks she is alone, Mam does four steps of a quickstep with her eyes shut. She is thirty-one. You had always thought she was old."
  :terrace | :gift      => "You find Mam in the kitchen, and hold up the feather. “Where did you get that?” Off a boat, you say. You are going to live on one, and she is not going to like it. “I should think not.” She looks at it for longer than she has time for. Then she sticks it in her headscarf, and riddles the grate like a duchess."
  :bakery  | :lingering => "She tells it standing on the rug, doing all the voices, including the trombone. You laugh until no sound comes out. Then she says, picking at her nail varnish, “You won’t go and get sensible on me, Mags?” You swear you won’t. On the whole, you keep it."
  :bakery  | :breakfast => "The baker has left two rolls on the table, as he does each day, with a note that says BURNT. They are not burnt. They have never once been burnt. You eat them with your backs against the oven, and Bernie says it’s a wonder the man stays in business."
  :bakery  | :outdoors  => "She does her eyes in the shop window, wearing your good shoes. The street has been rinsed and left to dry. Then she is off after the milk float, and halfway there she turns and shouts something, and you shout “What?” and she shouts “Tell you later!” There is so much later that neither of you minds."
  :bakery  | :gift      => "Up in the attic you stand Bernie still and start at the ends, as nobody ever did for you. “Whose comb is this? There’s a grey hair in it.” My daughter’s, you say, and she laughs so much that you have to wait. “Go on, then. And where am I, by that time?” You find a tangle, and give it your whole attention. “Late,” you say."
  :boat    | :lingering => "The sun gets in off the water and shakes out a net above the bed. Anselm explains it: the angles, the word for it in German. You say you had thought it was just nice. He considers this for some time. “Yes,” he says. “Also that.”"
  :boat    | :breakfast => "The galley holds one, so you both stand in it. He grinds the beans for forty turns, counting under his breath, and then does something with his back to you. You ask what. He says that if he told you, you would have no further use for him."
  :boat    | :outdoors  => "Mist to the knee, and a heron standing in it like a man waiting for a shop to open. You could untie two ropes and live somewhere else by lunch. “Where to?” says Anselm. You say here is all right for today. You will say it for six years."
  :boat    | :gift      => "You put the twist of paper on the galley table, next to Anselm’s hand. He undoes it, sees the salt, and goes slowly red to the ears. “Who told you?” Nobody, you say. It only took thirty-seven years. “Then what am I for?” You twist it shut again. You say that you will go on asking, and he is to go on not telling you, for as long as he possibly can."
  :avenue  | :lingering => "One sheet, nine safety pins, a wreath of bay leaves from the jar. She stands with her arms out, furious, telling you that everyone else’s will be proper. Her neck smells of sleep. You take much longer over the last pin than any pin could need."
  :avenue  | :breakfast => "He knocks on the bottom of it and listens like a doctor. It is, at last, after four years, quite good. Everybody is talking, and the radio too. You give Josie the heel, and say you don’t like it, and then you put down the knife and stand there for a moment."
  :avenue  | :outdoors  => "A tall man with bicycle clips and a small girl go off across the wet grass to the shed, arguing about lions. On the real Tuesday you went straight in to do the dishes. This time you stay, and so you find out that halfway there he turns round to look for you."
  :avenue  | :gift      => "There is a second loaf, which Anselm has hidden in the kitchen in case it is no good. You prop the note against it. He reads it, and turns the loaf over, and over again. “But it is not burnt.” No, you say, and you tell him about the baker. He puts it in his wallet. For twenty-one years you will keep finding it, on the best of everything."
  :cottage | :lingering => "Bicycle clips. Eleven pencils, sharpened with a knife. A box with one spent match in it, labelled, in his square hand, BOAT. You had meant to sort it into keep and not keep. Bosun smells each thing as you hold it out, and you agree that it is all keep."
  :cottage | :breakfast => "Forty turns, and for two years it has come out wrong. Today your sleeve catches the salt, and a few grains go in, and you drink it anyway, standing up. Then you sit down. “Salt,” you tell the dog. “The old fraud. It was salt.”"
  :cottage | :outdoors  => "Bosun is astonished by the sea, as he was yesterday. You throw a stick and he brings back a different, better stick. The wind gets inside your coat. Some way along the beach you notice that you have been humming, and you leave it on."
  :cottage | :gift      => "In the kitchen you hold out the clip, still wet from a Tuesday’s grass. Bosun reads it from end to end. Then he goes and stands at the door with his whole back half wagging, and you let him wait as long as he needs. When he comes back he takes it from you, very gently, and lies down on it. “I know,” you say. “I do that too.”"
  :annex   | :lingering => "Kit points and you say. That is my father’s waistcoat. That is Col’s pyjamas. That is a piece of a Roman. “Are they all dead?” Not the Roman, you say, she is making the toast. Kit goes away and comes back with a sock, and asks where it could go."
  :annex   | :breakfast => "Four steps, and you use the rail, since nobody is looking. Josie stands behind you with the comb. She has gone grey at the parting, your little girl, and she pulls as if she were mooring something. “Hold still,” she says. “I’m not hurting you.” You say no, she isn’t."
  :annex   | :outdoors  => "Each blob has a full stop in it, and some of the full stops have turned into commas. Kit wants to know whether a frog remembers being a tadpole. Not in the daytime, you say. But you think that sometimes, if it wakes in the night, it feels about for its tail."
  :annex   | :gift      => "In your room, you put the penny in Kit’s hand. “What does it buy?” A hole, you say, and then you have to explain that there used to be frost on the inside. Kit warms it in an armpit, without being told, and holds it up to one eye. “I can’t see anything. Do you want it back?” No, you say. Have the longer turn."
}

// One of these two follows the opening, in the home that the night's keepsake is for.
pub fn still_with_you(keepsake: Keepsake) -> Text {
  // The night's words leave the clip round your wrist, and every other keepsake in your hand.
  finding: Text = if keepsake == :clip {
    "You push back your sleeve, and the clip is still round your wrist."
  } else {
    "You open your hand, and the {keepsake.name} is still in it."
  }

  "{finding} You could give it to {keepsake.recipient.spoken}."
}

pub fn empty_handed(keepsake: Keepsake) -> Text {
  "{keepsake.recipient.spoken} can’t have the {keepsake.name} today. You did not find it under the pillow in the dark, and by daylight there is nothing there."
}

// This follows the pastime that earns a keepsake, however often it's had.
pub fn earning(keepsake: Keepsake) -> Text {
  "{keepsake.title} is yours to keep, and can go under your pillow another night. {keepsake.directions()}"
}

// An ending may follow any of its home's pastimes, so it brings its own place and people.
pub table closing(home: Home) -> Str {
  :terrace => "Then the works hooter goes. Mam catches you at the back door, does up your top button and turns you round by the head. “Go on,” she says. “It’ll all still be here when you get back.”"
  :bakery  => "By the time a clock strikes nine, you and Bernie have fetched up at the bakehouse door, both late, for jobs you will not remember having. You will remember that she had jam on her sleeve."
  :boat    => "Later, you and Anselm take two full mugs out to the bow. Another boat goes by, and its wake lifts everything you own an inch, and sets it down again. Neither of you spills a drop."
  :avenue  => "Then the gate bangs behind Anselm and Josie. You stand in the kitchen, and the house ticks, and it is ten to nine. Nothing happened, that day. You would not have known to ask for it."
  :cottage => "You end up on the porch with Bosun. The tide turns, without making anything of it. It is not the home you would have picked, out of the six. But somebody here wants his breakfast, and it is turning out fine."
  :annex   => "A little later, in the garden, there is somebody at your elbow. “You look miles away,” says Josie. “Did you sleep?” On and off, you tell her. You say you had some people to see."
}

// This ends a morning once all six have been found.
pub const last_words = "That is all six. You used to think that you had left each one for the next. But the same hand goes out in the same dark, and they are all still there, one inside another, with everybody home. It only depends what you reach for."

// Once all six keepsakes have been given, this ends a morning with a gift instead.
pub const last_words_of_giving = "That is all six given. You used to think that it only ran one way, each home handing on to the next and getting nothing back. But everybody has something now, and not one of them asked how you got it through the dark. Your hands are empty. They were only ever for carrying. You turn the pillow to the cool side."
