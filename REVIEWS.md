# Reviews

## 2027-01-08, of f13c97b

### Bug: the browser's Back button brings back erased homes, a used call and spent pastimes

In one tab:

1. Open the page, and count the stairs. The homes of ages 7, 20, 43 and 66 stand.
2. Go to another site, and then open the page again by its address, as a bookmark would. The same
   night carries on, as it should.
3. Call Mam. Gasworks Terrace is erased, and 20, 43 and 66 stand.
4. Press Back twice, which leads through the other site to the first visit.

**Right answer:** 20, 43 and 66 stand, and the call is used. SPEC.md says "An eliminated home never
returns that night". README.md says that each tab has its own night, that no answer is taken back,
and that only one name can be called.

**What it did:** Gasworks Terrace stands again, the page says "Four homes are still standing.", and
Mam's call has gone from the story. Bernie can be called, which leaves 7, 43 and 66. A reload doesn't
bring the later night back, whether it's done straight after step 4 or after that second call.

The same route does this to a morning:

- Wake at Larch Avenue before step 2. In step 3, choose "Make a Roman" and "Try Anselm’s loaf". After
  step 4 both are undone, and "Watch them fetch the bicycle" can be chosen. The album then has three
  pastimes from a morning that has time for two.
- Do nothing in step 1, and in step 3 play through to a morning and one pastime. After step 4 six
  homes stand, and the half-read morning is lost, even after a reload. The album keeps what it had.

Just going to another site and coming back by Back is fine.

### For the owner to decide

I tried the gaps that README.md names, and these could trouble a player.

- **A standing home may have no way to it.** Count the stairs, call Mam, and hold Shingle End. The page
  says "No way there tonight", though the ticket has the button work while that home and another
  stand. That's so for 41 of the 228 pairs of position and held home. My own search finds no way in any
  of the 41, so a button there would have to break a rule.
- **At 568x320 the story has almost no room** before the first reach, once a keepsake is earned. Hold
  Larch Avenue, and only its heading, the button and part of one line of its memory show.
- **An upright window under 548 pixels high scrolls by itself.** At 320x454, counting the stairs takes
  the count of homes and the top third of the picture out of view, just as the plans crumble.
- **If the album can't be saved, a reload loses a night that has a keepsake,** though the night itself
  was saved. Fill the site's local storage, earn the penny, take it, count the stairs and reload. Six
  homes stand. The page does warn that it couldn't save.
- **That warning pushes the top of the page out of view,** which README.md doesn't mention. At 375x553,
  choosing a pastime while it shows hides the line under the title and 36 of the picture's 150 pixels,
  until it's dismissed.

### What else I tried, and found right

All of it was on the built page in Chromium, with no real phone or screen reader, and no sound.

- I compared the page with a separate model of the rules in all 86 positions without a keepsake, and
  270 with one: the homes left, the disabled buttons, "too late", and the notice that a keepsake is out
  of reach. For all 228 pairs, I compared whether "Find the way there" shows, and the reaches it makes.
- I pressed that button for three homes in eleven window sizes, from 320x568 to 1920x1080, with motion
  on, by touch in the small ones and by mouse in the large.
- I gave all six keepsakes, with a reload after each gift, through to the new last words.
- I tried nine broken or impossible saves, blocked storage, a morning found in a second tab while the
  first was away, leaving or starting over while the light was to come, and a double click or tap on
  "Sleep, and wake another night".

## 2027-01-08, a second review, of 7c2a59d

The code is as it was for the review above, so its bug is still open. I didn't repeat its checks.

### Small bug: a quick reach after holding a home leaves the answer out of sight

At 375x553, by touch, with motion on and nothing saved:

1. Count the stairs, and let the story come to rest.
2. Hold Larch Avenue.
3. About 0.27 seconds later, as two thumbs might, tap "Pace to the door".

**Right answer:** the story turns to "Pace to the door", with its answer and two farewells. README.md
says that the start of each passage stays in view, and it does after a slower or a quicker tap.

**What it did:** the story comes to rest on the memory of Larch Avenue. The new passage begins 192
pixels above the story's top, and none of it shows until the player scrolls back. Two homes crumble
with no word of why. The night itself is right, and nothing is lost.

The moment is narrow. It failed every time that the taps were 0.26 to 0.29 seconds apart, sometimes at
0.25, and never outside that. I also saw it at 320x568, and with the garden room and "Reach across the
bed". I didn't see it with reduced motion, at 1280x720, on a night's first reach, or between two reaches.

### For the owner to decide

- **In a light high-contrast theme the plans all but vanish.** With forced colors the page turns white,
  and the plans keep the pale inks that were meant for black. A dark high-contrast theme is fine.
- **Zoomed far in, the story can't be read.** At 320x256, which is 1280x1024 at 400%, it shows less than
  a line, the title runs under the buttons, and the page scrolls both ways. At 740x280, a phone on its
  side, the homes and the names are below the window's edge. README.md names only short upright windows.
- **A morning that couldn't be saved isn't saved later, though its pastimes are.** Fill the site's local
  storage, wake on the narrowboat, free the storage, go up on the stern and reload. You're still in that
  morning and have the feather, but the album says "Not found yet". The page did warn that a save failed.
- **The clip moves from wrist to hand.** Take it, feel for a switch, reach across the bed and feel under
  the pillow. "You put it round your wrist", and in the next passage, "You open your hand, and the clip
  is still in it."
- **The picture is painted on every frame, even when reduced motion holds it still.** At 1280x720, with
  no GPU, that kept the page busy about 60% of the time, which could tell on a battery.

### What else I tried, and found right

All of it was on the built page in Chromium, with no real phone or screen reader, and nobody listening.

- About 860 random taps and clicks at uneven speeds, with reloads among them, in four window sizes with
  motion on. There was no error or panic. That's how the bug above turned up.
- Double clicks and taps along the whole of "Sleep, and wake another night". The names come up under
  it, and none is called. A second tap 0.4 seconds later does call one.
- The light coming while the album is open, while the tab is hidden or frozen, and while the focus is on
  a home. Turning a phone in the night and in the morning keeps the passage in view.
- 35 more window sizes, from 280x653 to 2560x1300, larger default fonts, and both color schemes. Only
  windows that are too short for their font overflow.
- 200 nights started and settled without a reload. Neither the memory nor the painting builds up.
- The notes that the chimes start for six homes, for "Find the way there" and for the light.
- Six tabs saving a pastime at the same instant, twelve times, in half of which they left the page 0.3
  seconds later. None was lost.
- A morning saved by the build from before keepsakes (f86a4eb) and opened in this one, and a tab of that
  build finding a morning beside a tab of this.
- By a model of my own, a standing home lacks a way only once the call has been used, as the help says.
- I read each answer, farewell and memory against every home that gives it, and the mornings' ages and
  years against each other. I looked at two scenes of each morning.
