# Five Singers on Swings

A boy band's stage show has five swings and no motors. Set each rope's length and how far back it
starts, drop all five at the first bar, and have them drift into a diagonal, a V or a huddle just as
the camera flashes.

It's a web page of HTML and SVG, written in Stet. Stet's pages are experimental, and this one has
been tried only in Chromium.

    stet run --watch    # serves it at http://127.0.0.1:8080, and needs Node 22.15 or later
    stet prove          # proves the claims
    stet test           # runs the tests, some of them in Chromium
    stet release        # writes the site to site/dist

After a change in site/src/rules, also check every encore, which takes a few minutes:

    stet build slow/encores.stet -o tmp/encores && tmp/encores

After a change to how the page saves, race two real tabs, which takes about as long:

    stet build && node slow/two_tabs.mjs site/tmp/site

## How to play

1. **Drag a singer,** or use his sliders or the arrow keys. A rope is 2.0 to 5.5 m long, and can be
   pulled back up to 60°.
2. **Land his numbered dots in rings of the same number.** A dot is where he'll be at that flash.
   Any singer can take any ring. The matching is the one with the most points, so now and then a
   ring stays dark with a dot in it. Press a pose's card, or slide along the waves, to rehearse.
3. **Drop them.** The pictures are averaged, and a song goes silver at 65%, gold at 85% and
   platinum at 100%.

There's a tour of eight songs, and then 9,999 encores that are composed in the browser from their
numbers. The address names the song, so it can be sent to a friend. The browser keeps each song's
swings, scores and best take. Neither "Show me" nor a stopped show is scored. A show goes on in a
hidden tab, and is scored when it ends.

Tabs share the swings, and if two move the same singer at once, the one that lets go last wins. Undo
goes back at most 1,000 steps, and each repeat of a held key is a step. It stops at the last reload,
change of song, or change to that song's swings in another tab.

### Keys, fingers and small screens

A slider that has the focus keeps the arrow keys until a singer's number is pressed. That takes the
focus to his face on the desk, as does choosing him while it's on another singer's controls. A drag
or a slide chooses its singer as it begins, so a number that's pressed in the middle still stands.

A finger on the stage only chooses a singer until it's more than 8 px from where it landed. From then
on it drags him, measured from where it landed. A mouse or a pen drags at once.

A touch on a singer's slider is given up if it becomes a scroll, or is interrupted. His swing, Undo,
Redo and the choice of singer are then as they were. A scroll that starts on the waves moves the
rehearsal, but no swing.

However a show starts, the page scrolls just far enough to have the whole stage in view.

These must always hold:

- The arrow keys and L never act on any singer but the one whom the player last chose.
- A touch that only scrolls the page, or only taps the stage, changes no swing.

### Saving

Each song has four entries in the browser's storage, which are written separately: its swings, its
best solo show, its best helped show, and its mark. This must always hold:

- Changing swings in one tab never loses a score, a solo score, a take or a helped mark from another.

These limits remain:

- If two tabs write the same entry within a few milliseconds, the later one wins. That takes two
  changes to one song's swings, or two shows of one song that end together and are both solo or both
  helped. The better of those two shows may then be lost.
- Older pages keep everything under "five-singers.career". This page reads that whole, and adds its
  own entries. A tab that's still running an older page doesn't see those entries, marks included,
  and the swings that it sets count only in songs where this page has set none.
- A browser's 5 MB holds about 9,000 songs that have all four entries, or fewer beside a large older
  save. When a change can't be saved, the page says so, and tries again with the next one.
- If an entry or the older save can't be read, the page says so and does without it. The browser
  keeps its text, with ".unread" added to its key.

### Locks

Each singer has a padlock on the desk, and L switches the chosen singer's. On a phone, the row of
faces shows who's locked. A locked singer's sliders and arrow keys don't move him, a press on the
stage passes over him, and Start over resets only the others. He can still be chosen, to see his
dots.

- Locking isn't a step for Undo. Undo and Redo unlock anyone they move, and so do a hint and Best
  take. The goal takes no notice of locks, so Coach may ask for a change to a locked singer.
- A padlock can't be switched during a show, a drag or a slide. Holding a slider counts as a slide,
  even where it started.
- Locks belong to their tab, so another tab can still move him. They aren't saved, and go with a
  reload or a change of song.

These must always hold:

- Nothing done in a tab moves a singer while he's locked there.
- Locking or unlocking changes no swing and no score, and isn't help.

### Help

Help aims at **the goal,** which is the nearest release that scores 100%. It changes the fewest
singers, and then takes the fewest steps of 0.1 m or 1°. A tie goes to the shortest rope for Ash,
then his smallest pull, and so on down to Eli. It's worked out after each change, and holds still
during a drag or a slide, except that swings which score 100% are their own goal even then.

- **Coach** picks out the rings that the chosen singer takes in the goal, and says which way he must
  go. It's off after a reload or a change of song, and can't be switched during a show. Rehearsing
  a pose still dims the other poses' rings.
- **A hint** gives him the goal's rope, and then its pull. Until the song is helped, the button reads
  "Hint for Ash", or whoever is chosen, and is disabled only during a show or at 100%. Pressing it
  then marks the song even if he needs nothing.
- **Show me** plays the release behind the routine.

Any of these marks the song as helped, for good and in every tab. A show is **solo** if its song
wasn't yet helped at the drop, and each song keeps its best solo score beside its best. Discs and
the choice of the next song go by the best.

**Best take** puts back the swings that earned the best score, the latest if there's a tie. It's one
step for Undo, and isn't help. A save from before all this has no solo scores, takes or marks, and
a tab that's still running that page drops any that are in the older save. If a song loses its mark
while Coach is on, it's marked again at once.

These must always hold:

- From any swings, in any song, taking hints in any order ends at 100%. Neither a hint nor the coach
  asks for a change to swings that already score 100%.
- Until a song is helped, the page gives away nothing of its goal.
- Dropping a song's best take earns exactly its best score.
- A solo score never falls, never exceeds the best, and never comes from a show dropped after help.

## The rules that it keeps

### Proved, for every input

These are proved of the game's rules, in site/src/rules.

- **Exactly one picture is taken on each marked beat,** and none on any other, however slowly the
  screen draws. It's of the band at that beat's own moment, and is compared with that beat's pose.
  The show ends a bar after the last one. The dots and lit rings come from those same pictures
  (show.stet, forecast.stet).
- **Each place in a pose is matched to a different singer, and no other such matching scores
  higher** (casting.stet, picture.stet).
- **Every routine is generated from a release that achieves it:** playing that release to the end
  scores 100% (routine.stet, show.stet).
- A singer earns full points within 25 cm of the place that he's matched to. Being on some other
  mark doesn't count. He earns half at about 75 cm, and being nearer never earns fewer
  (picture.stet).
- A picture scores 100% just when all five places can be given different singers who are on their
  marks, and a show does just when all its pictures do (picture.stet, show.stet).
- A show's score is the average of its pictures, rounded down. It's silver from 65%, gold from 85%
  and platinum at 100% (show.stet, career.stet).
- **The goal scores 100%, and no release that does is nearer,** ties included. It asks for no change
  just when the swings already score 100% (solutions.stet, goal.stet).
- **A hint for any singer who needs one brings the goal nearer,** though the goal may then move. So
  hints can't go round in circles, and they run out only at 100% (goal.stet).
- **The same swings always earn the same score** in a song. A new score replaces the best, and its
  swings become the best take, just when it equals or beats that best (show.stet, career.stet).
- **A solo score never exceeds the best,** and only a solo show changes it. Recording a score,
  marking a song as helped and setting its swings never lower a score, remove a mark or touch
  another song (career.stet).
- **Two entries share a key only if they're of the same song and kind,** so swings never replace a
  show or a mark. A show gives way only to one that's as good. The career that's built from the
  entries has every mark, and scores and solo scores at least as high as their shows' (ledger.stet).
- **A change of the swings leaves out whoever is locked,** and sets the others as asked. A press on
  the stage never picks a locked singer. Switching a padlock changes no other. Unlocking for Undo,
  Redo, a hint or Best take frees just those who are moved (locks.stet, reach.stet).
- Every song has a name of its own for links and saves, which leads back to it (songs.stet).

These are proved of the page, and rest on Stet's experimental model of one (app.stet, game.stet,
coach.stet, rig.stet, saved.stet).

- Drop them! plays the player's own swings. The show starts as solo just if the song isn't marked as
  helped and Coach is off.
- The page asks to save a score only for the show on stage, once that has ended, under the song
  that's open, and with the swings that were dropped. It never does for Show me.
- Coach, a hint and Show me each ask to mark the open song as helped.
- Whenever the page asks to save swings, it passes on this tab's locks, and the entry that's made
  keeps each locked singer as the career has him. Switching a padlock saves nothing, and does nothing
  during a show, a drag, or while a slider is held.
- The page writes to storage only to save entries and the sound's switch, and to set aside a text.

### Where the proofs stop

- **Nothing is proved of what the browser keeps,** and Saving, above, has the ways to lose a score
  there. That a finished show is scored at all, that an entry is written under its key and read back,
  that a worse show isn't written over a better, that the career gets the entries' swings and takes,
  and that a mark reaches the other tabs, are only tested.
- **That the controls use these rules correctly is mostly only tested.** That includes that a press
  obeys this tab's locks, that nothing else unlocks a singer (Start over, say), that a
  hint uses his part of the goal, and that a show stays solo or not from its drop to its end.
- The proofs take the swings' motion as the code works it out, and say nothing about what's drawn.
  Exactly how the points fall with distance is only tested.
- That a routine has at least one marked beat, and that its beats are in order, is checked each time
  one is made.

### Only tested

- The swings are true pendulums. Their formula is compared with Newton's law, stepped a millisecond
  at a time. Every setting is tried to see that a wider swing takes slightly longer.
- The page gives the rules the right song, swings and time. After every event in a page test, the
  show is checked to be of the open song, and level with the stage's clock (game.stet).
- The page draws and reports what the rules return. Page tests read back the band on stage, each
  card, each photograph and who poses in it, the rings, the scores and the captions, and compare
  them with figures from a separate program. They count one flash for each marked beat.
- The page gives the goal's search the right swings, and holds the goal still during a gesture. The
  coach's words and rings, the hint and Best take are read back from the page. The goal is also
  compared with a plain search, and slow/encores.stet solves every encore by hints.
- The hint button says nothing of the goal until the song is helped, and Coach keeps its song marked.
- A locked singer stays still on the stage and the desk, his controls are disabled, and a press picks
  whoever it would without him. A slide holds the padlocks still, and a reload or a change of song
  opens them. One test takes 160 random steps with locks, beside a second tab.
- The sliders reach both ends of the ropes' and pulls' ranges, so any release can be set.
- Dragging, an interrupted touch, the keys, Undo, saving, a spoiled save, a hidden tab, several tabs
  at once, links and the phone's layout.
- The arrow keys and L act on the chosen singer, after eight ways of choosing him with the focus on
  each of six controls.
- A swipe that scrolls changes no swing, from each kind of control and at four slants. Nor does a
  touch on the stage that stays within 8 px, and one that goes further ends where a mouse would.
- The whole stage is in view by the end of the count-in, in eight sizes of window.
- Two tabs that save at the same moment keep each other's work, for every pair of nine ways to change
  a song. slow/two_tabs.mjs races real tabs. Saves in the older layouts load whole.
- The times of the count-in, the drum, the big chords, the shutter and the singers' notes.
- **A link or a saved score always means the same routine.** The tests pin the tempo, swings, beats,
  shapes and places of the tour and the first 200 encores, and slow/encores.stet pins all 9,999.
  A change to the composer, the shapes or the swings' formula must leave those pins as they are.

Nothing tests how the styles look, such as the flash's fade, and no test listens to the sound.

### What holds of the songs

Every song can reach 100%, but the encores are less tidy than the tour. These figures are tested.
The encores' are for all 9,999, and come from slow/encores.stet, which `stet test` doesn't run.

| | The tour | Every encore | Encores that miss the tour's limit |
|-|-|-|-|
| How far a pose is from its named shape, for a typical singer | at most 27 cm | at most 35 cm (No. 3567) | 2,935 |
| The distance between two rings' centers | at least 38 cm | at least 18 cm (No. 4350) | 2,274 |
| The score for untouched swings | under 60% | at most 70% (No. 9860) | 38, of which 8 go silver |

So in some encores a pose is lopsided, or two rings overlap, with both numbers drawn on top. 5,478
encores have two poses, and the rest have three. Nos. 1228 and 8384 happen to be the same routine.

## The code

- site/src/rules has the rules, as plain values and functions. composer.stet searches for releases
  that make tidy shapes, and songs.stet has the best that it found. solutions.stet finds all of a
  routine's perfect releases, once for each song, and goal.stet picks the nearest. ledger.stet
  lays out the save, and survey.stet measures routines for the tests.
- game.stet, rig.stet, coach.stet and saved.stet in site/src have the page's state, and keys.stet
  and speakers.stet have the keyboard and the sound.
- site/src/views has what's drawn, with each file's styles and tests beside it.

Of Stet's parts, it uses the look, icons, dialog, toasts, shortcuts and extra/undo. It leaves
widgets/tabs, which might have suited the row of faces on a phone, because a wide screen shows all
five singers' controls at once from the same markup.
