# Reviews

## 2027-01-09, of 7337985

Two bugs were found. Settings are rope/pull, and each case starts with nothing saved.

### Bugs, worst first

**1. A finished show's score is lost, with no warning, while an arrow key is held in another tab.**

- Input: open Step Up to Me in one tab, and Halo, Goodbye in another. Drop in the first, switch to
  the second, and hold Left and Right in turn (30 repeats a second) as the first tab's show ends.
- Right: Step Up to Me has a best of 37%, a solo score of 37% and a take. README.md says that a show
  in a hidden tab is scored when it ends, and the second tab only changed another song's swings.
- Seen: in 3 of 25 tries the paper said 37%, but the song had no best, solo score or take, on the
  page or in the save. With the tabs in two windows it was 2 of 8. At four or five presses a second
  it was 0 of 33. README.md admits that two saves at once can lose one, but one player can bring
  that about in ordinary play.

**2. After a slider has been used, choosing a singer by his number leaves the arrow keys moving the
last one.**

- Input: in Step Up to Me, slide Ash's rope to 4.9 m with the mouse and let go. Press 2, so that
  the page shows Benji as chosen. Press Down.
- Right: Benji is at 3.5/25 and Ash stays at 4.9/25. How to play lists 2 as "Choose Benji" and Down
  as "More rope", and that's what they do if Ash was set by dragging or by the keys.
- Seen: Benji stays at 3.4/25. Ash goes to 4.8/25, which is less rope, and is chosen again. So the
  singer who was just set is spoiled, and that's saved. Likewise, after a click on the waves, 3 and
  Down leave Cruz where he was.

### For the owner to decide

- **Scrolling a phone can move a singer.** At 390 by 664, in Strings Attached, swipe straight up
  from the right end of Ash's pull slider. The page scrolls, and his pull goes from 25° to 56° and
  is saved. Undo brings it back. A bare slider does the same in Chromium, but on the stage an
  interrupted touch is given up. Should it be on a slider too?
- **Help with one of the twin encores earns a solo score in the other.** Take every hint in No.
  1228, and set No. 8384 to the result, 3.5/44, 3.9/53, 3.0/32, 2.8/52, 3.0/48. It's "Solo 100%".
- **Escape only half gives up a slide.** With the slider still held, it puts the singer back and
  lets L switch his padlock. If he isn't locked, the next move of the mouse carries on the slide.

These gaps are already settled, and still behave as README.md says:

- One key press in a tab that runs the older page (94beb35) erased another song's solo score and
  mark. Swings that came from hints then earned "Solo 100%".
- One bad value in a save drops every song's scores, with a warning, and the old text is kept.
- A ring can stay dark with a singer in it, and encore No. 9860 goes silver untouched.

### What else was tried, and held

All of it was on the built page in headless Chromium, in real time. No real phone or other browser
was tried, and nobody listened to the sound.

- Every picture's score in 18 shows, including the ends of the ranges, matched a separate pendulum
  and a search of all 120 matchings. Hints reached 100% in eight encores, with locks in the way.
- In 3,600 random steps of keys, drags, slides and buttons, no locked singer moved, no padlock
  jammed, the desk agreed with the save, and the hint button gave nothing away before help.
- Back and Forward, a frozen tab, odd links, stopping and dropping again at once, a show that ends
  under a dialog, a double tap on a dialog's button, a second finger, full storage, and a save of
  all 9,999 encores, with which a change takes 0.2 s.

## 2027-01-09, of 3ddca6a

This second review looked where the first didn't, and found two small bugs. Neither loses a score.
The code is the same, so the two above are still open. Each case starts with nothing saved.

### Bugs, worst first

**1. Coming back from another tab changes who's chosen, so the keys act on the wrong singer.**

- Input: in Step Up to Me, click "More rope for Ash". Press 3 and Down, so that Cruz is chosen and
  at 3.9/25. Look at any other tab, come back, and press Down.
- Right: Cruz is at 4.0/25 and Ash stays at 3.1/25, since the player chose nobody else. That's what
  happens if no button on the desk was clicked first.
- Seen, in 3 of 3 tries: Ash is chosen on coming back. He goes to 3.2/25, which is saved, and Cruz
  doesn't move. Likewise, click "Lock Ash", press 2, leave and come back: L unlocks Ash, when it
  should lock Benji. Unlike the first review's bug 2, this needs no slider.

**2. Undo stops after 1,000 steps, short of where README.md says that it goes.**

- Input: in Step Up to Me, press 2, Down and 1. Hold Left and then Right for 60 repeats each, nine
  times over, which is 36 seconds of sweeping Ash's pull. Then undo until Undo is disabled.
- Right: Ash is at 3.0/25 and Benji at 3.4/25. README.md says that Undo "goes back as far as the
  last reload, change of song, or change to that song's swings in another tab".
- Seen: it stops with Ash at 3.0/40, partway through a sweep, and Benji at 3.5/25. Every repeat of
  a held key is a step, and the oldest are dropped with no warning.

### For the owner to decide

- **On a phone that's on its side, the show plays out of sight.** At 844 by 340 or 667 by 331,
  "Drop them!" and the stage are never in view together. Scroll down and press it: the page stays
  on the disabled desk, and the player has a one-second count-in to scroll back up. Upright, and at
  932 by 370, the stage is in view. Should a drop bring it into view?
- **A tap that only means to choose a singer can move him.** At 390 by 800, set Top of the Pile to
  3.4/53, 2.5/25, 3.8/55, 2.5/47, 3.1/52, which fills all ten marks. Tap Eli's chest, and let the
  finger slip 2 px to the right. He's saved at 3.0/51, and eight are filled. A slip of 1 px right
  and down loses one. Undo brings it back. The touch was simulated, so try it on a real phone.
- **The hint button moves after the first hint.** At 390 by 664, scroll just far enough to see it,
  and tap its middle. It jumps up by 30 px, so a second tap there, for his pull, misses it.

### What else was tried, and held

All of it was on the built page in headless Chromium, in real time. No real phone or other browser
was tried.

- All 9,999 encores have the same rings, shapes and bars in the browser as in the native build that
  slow/encores.stet pins. The slowest opened in 1.7 s, on a busy machine.
- Doing as Coach says, one key at a time, filled every mark in the tour and in two encores.
- The big chord was scheduled within about 0.1 s of the flash, even with the processor slowed
  sixfold or the sound turned on mid-show. Turned on from another tab, it was 0.3 s late. Nobody
  listened to it.
- At 22 sizes from 320 by 256 to 2560 by 1300, every control could be reached, and nothing scrolled
  sideways.
- Leaving the site and coming Back, with and without the browser's page cache, kept another tab's
  change. From the cache, Undo couldn't erase that change, and a show left midway was scored.
- Keys under each dialog, Caps Lock, a focused control that becomes disabled, choosing another
  singer mid-slide, a drag let go off the stage, twelve odd encore numbers, and blocked storage.
