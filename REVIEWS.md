# Reviews

## 2027-01-08, of f13c97b

### Bug: the browser's Back button brings back erased homes, a used call and spent pastimes

In one tab:

1. Open the page, and count the stairs. The homes of ages 7, 20, 43 and 66 stand.
2. Go to another site, and then open the page again by its address, as a bookmark would. The same
   night carries on, as it should.
3. Call Mam. Gasworks Terrace is erased, and 20, 43 and 66 stand.
4. Press Back twice, which leads through the other site to the first visit.

**Right answer:** 20, 43 and 66 stand, and the call is used. SPEC.md says "An eliminated home never
returns that night". README.md says that each tab has its own night, that no answer is taken back,
and that only one name can be called.

**What it did:** Gasworks Terrace stands again, the page says "Four homes are still standing.", and
Mam's call has gone from the story. Bernie can be called, which leaves 7, 43 and 66. A reload doesn't
bring the later night back, whether it's done straight after step 4 or after that second call.

The same route does this to a morning:

- Wake at Larch Avenue before step 2. In step 3, choose "Make a Roman" and "Try Anselm’s loaf". After
  step 4 both are undone, and "Watch them fetch the bicycle" can be chosen. The album then has three
  pastimes from a morning that has time for two.
- Do nothing in step 1, and in step 3 play through to a morning and one pastime. After step 4 six
  homes stand, and the half-read morning is lost, even after a reload. The album keeps what it had.

Just going to another site and coming back by Back is fine.

### For the owner to decide

I tried the gaps that README.md names, and these could trouble a player.

- **A standing home may have no way to it.** Count the stairs, call Mam, and hold Shingle End. The page
  says "No way there tonight", though the ticket has the button work while that home and another
  stand. That's so for 41 of the 228 pairs of position and held home. My own search finds no way in any
  of the 41, so a button there would have to break a rule.
- **At 568x320 the story has almost no room** before the first reach, once a keepsake is earned. Hold
  Larch Avenue, and only its heading, the button and part of one line of its memory show.
- **An upright window under 548 pixels high scrolls by itself.** At 320x454, counting the stairs takes
  the count of homes and the top third of the picture out of view, just as the plans crumble.
- **If the album can't be saved, a reload loses a night that has a keepsake,** though the night itself
  was saved. Fill the site's local storage, earn the penny, take it, count the stairs and reload. Six
  homes stand. The page does warn that it couldn't save.
- **That warning pushes the top of the page out of view,** which README.md doesn't mention. At 375x553,
  choosing a pastime while it shows hides the line under the title and 36 of the picture's 150 pixels,
  until it's dismissed.

### What else I tried, and found right

All of it was on the built page in Chromium, with no real phone or screen reader, and no sound.

- I compared the page with a separate model of the rules in all 86 positions without a keepsake, and
  270 with one: the homes left, the disabled buttons, "too late", and the notice that a keepsake is out
  of reach. For all 228 pairs, I compared whether "Find the way there" shows, and the reaches it makes.
- I pressed that button for three homes in eleven window sizes, from 320x568 to 1920x1080, with motion
  on, by touch in the small ones and by mouse in the large.
- I gave all six keepsakes, with a reload after each gift, through to the new last words.
- I tried nine broken or impossible saves, blocked storage, a morning found in a second tab while the
  first was away, leaving or starting over while the light was to come, and a double click or tap on
  "Sleep, and wake another night".
