# Reviews

## 2027-01-09, of 7337985

Two bugs were found. Settings are rope/pull, and each case starts with nothing saved.

### Bugs, worst first

**1. A finished show's score is lost, with no warning, while an arrow key is held in another tab.**

- Input: open Step Up to Me in one tab, and Halo, Goodbye in another. Drop in the first, switch to
  the second, and hold Left and Right in turn (30 repeats a second) as the first tab's show ends.
- Right: Step Up to Me has a best of 37%, a solo score of 37% and a take. README.md says that a show
  in a hidden tab is scored when it ends, and the second tab only changed another song's swings.
- Seen: in 3 of 25 tries the paper said 37%, but the song had no best, solo score or take, on the
  page or in the save. With the tabs in two windows it was 2 of 8. At four or five presses a second
  it was 0 of 33. README.md admits that two saves at once can lose one, but one player can bring
  that about in ordinary play.

**2. After a slider has been used, choosing a singer by his number leaves the arrow keys moving the
last one.**

- Input: in Step Up to Me, slide Ash's rope to 4.9 m with the mouse and let go. Press 2, so that
  the page shows Benji as chosen. Press Down.
- Right: Benji is at 3.5/25 and Ash stays at 4.9/25. How to play lists 2 as "Choose Benji" and Down
  as "More rope", and that's what they do if Ash was set by dragging or by the keys.
- Seen: Benji stays at 3.4/25. Ash goes to 4.8/25, which is less rope, and is chosen again. So the
  singer who was just set is spoiled, and that's saved. Likewise, after a click on the waves, 3 and
  Down leave Cruz where he was.

### For the owner to decide

- **Scrolling a phone can move a singer.** At 390 by 664, in Strings Attached, swipe straight up
  from the right end of Ash's pull slider. The page scrolls, and his pull goes from 25° to 56° and
  is saved. Undo brings it back. A bare slider does the same in Chromium, but on the stage an
  interrupted touch is given up. Should it be on a slider too?
- **Help with one of the twin encores earns a solo score in the other.** Take every hint in No.
  1228, and set No. 8384 to the result, 3.5/44, 3.9/53, 3.0/32, 2.8/52, 3.0/48. It's "Solo 100%".
- **Escape only half gives up a slide.** With the slider still held, it puts the singer back and
  lets L switch his padlock. If he isn't locked, the next move of the mouse carries on the slide.

These gaps are already settled, and still behave as README.md says:

- One key press in a tab that runs the older page (94beb35) erased another song's solo score and
  mark. Swings that came from hints then earned "Solo 100%".
- One bad value in a save drops every song's scores, with a warning, and the old text is kept.
- A ring can stay dark with a singer in it, and encore No. 9860 goes silver untouched.

### What else was tried, and held

All of it was on the built page in headless Chromium, in real time. No real phone or other browser
was tried, and nobody listened to the sound.

- Every picture's score in 18 shows, including the ends of the ranges, matched a separate pendulum
  and a search of all 120 matchings. Hints reached 100% in eight encores, with locks in the way.
- In 3,600 random steps of keys, drags, slides and buttons, no locked singer moved, no padlock
  jammed, the desk agreed with the save, and the hint button gave nothing away before help.
- Back and Forward, a frozen tab, odd links, stopping and dropping again at once, a show that ends
  under a dialog, a double tap on a dialog's button, a second finger, full storage, and a save of
  all 9,999 encores, with which a change takes 0.2 s.
