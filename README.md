# Five Singers on Swings

This is a puzzle game about pendulums. A boy band's stage show has five swings and no motors. You
set each rope's length and how far back it's pulled, and drop all five at the first bar. The aim is
to have the singers drift into a pose, such as a diagonal or a huddle, just as the camera flashes.

It's a web page of HTML and SVG, written in Stet. Stet's pages are experimental, and this one has
been tried only in Chromium, with touch simulated.

## Play a song

Start the page with this command, which needs Node 22.15 or later.

    stet run

Open <http://127.0.0.1:8080/?song=step_up>, and press **Drop them!** The show ends with a newspaper,
which gives the untouched swings 37%. Go back to the swings, set the sliders like this, and drop
them again. This time the score is 100%, and the song goes platinum.

| | Ash | Benji | Cruz | Dex | Eli |
|-|-|-|-|-|-|
| Rope | 4.9 m | 4.3 m | 3.7 m | 3.1 m | 2.4 m |
| Pull | 36° | 31° | 28° | 29° | 31° |

A setting of all five swings, like that one, is **a release.** To find your own, use the three parts
of the screen.

- **The stage** has a numbered **ring** for each place in each pose. (The page calls a ring a mark.)
  The chosen singer's numbered dots show where he'll be at each flash. Drag him until each dot lands
  in a ring of its number. Any singer can take any ring.
- **The waves,** under the stage, show each singer's sway through the song. Slide along them, or
  press a pose's card, to rehearse that moment.
- **The desk,** at the bottom, has each singer's face, padlock and two sliders. A rope is 2.0 to
  5.5 m long, and can be pulled back up to 60°. A phone shows all the faces, and who's locked, but
  only the chosen singer's controls.

The keys 1 to 5 choose a singer, and the arrows move him. How to play, on the page, lists the rest.

## The rules

### Songs and scores

There's a tour of eight songs, and then 9,999 encores that are composed from their numbers. A song's
poses and their beats are its **routine.** The address names the song, so it can be sent to a friend.

Each picture matches its rings to the singers in the way that scores best, so now and then a ring
stays dark with a dot in it. A singer earns full points within 25 cm of his own ring, half at about
75 cm, and never fewer for being nearer. A show's score is the average of its pictures, rounded
down. It goes silver at 65%, gold at 85% and platinum at 100%.

A show scrolls the page just far enough to have the whole stage in view, and ends a bar after its
last flash. It goes on in a hidden tab, and is scored when it ends, unless it was stopped.

**Best take** puts back the swings that earned the song's best score, or the latest of those that
tie. It's one step for Undo, and isn't help.

### Controls

A slider that has the focus keeps the arrow keys until a singer's number is pressed. That takes the
focus to his face, as does choosing him while it's on another singer's controls. A drag or a slide
chooses its singer as it begins, so a number that's pressed in the middle still stands.

A finger on the stage only chooses a singer until it's more than 8 px from where it landed, and then
drags him, measured from there. A mouse or a pen drags at once. A touch on a slider is given up if
it becomes a scroll or is interrupted, which leaves the swing, Undo, Redo and the choice of singer
as they were. A scroll that starts on the waves moves the rehearsal.

Undo goes back at most 1,000 steps, and each repeat of a held key is a step. It stops at the last
reload, change of song, or change to that song's swings in another tab.

### Locks

A padlock, or L, locks a singer. His sliders and the arrow keys then don't move him, a press on the
stage passes over him, and Start over resets only the others. He can still be chosen, to see his
dots. Undo, Redo, a hint and Best take unlock anyone they move.

A padlock can't be switched during a show or a drag, or while a slider is held. Locking isn't a step
for Undo. Locks belong to their tab, so another tab can still move him, and they go with a reload or
a change of song.

### Help

Help aims at **the goal,** which is the nearest release that scores 100%, whoever is locked. It
changes the fewest singers, and then takes the fewest steps of 0.1 m or 1°. A tie goes to the
shortest rope for Ash, then his smallest pull, and so on down to Eli. The goal holds still during a
drag, or while a slider is away from where it began, but swings that score 100% are always their own
goal.

- **Coach** picks out the chosen singer's rings in the goal, and says which way he must go. It's off
  after a reload or a change of song, and can't be switched during a show.
- **A hint** gives him the goal's rope, and then its pull. Until the song is helped, the button
  reads "Hint for Ash", or whoever is chosen, and is disabled only during a show or at 100%.
- **Show me** plays the release that the song's routine was made from, and isn't scored.

Any of these makes the song **helped,** for good and in every tab, even a hint that moves nobody. If
the save forgets that while Coach is on, it's saved again at once. A show is **solo** if its song
wasn't yet helped at the drop. Each song keeps its best solo score beside its best, but discs and
the choice of the next song go by the best.

### Saving

The browser keeps four **entries** for each song, under separate keys: its swings, its best solo
show, its best helped show, and whether it's helped. Tabs share them, and if two move the same
singer at once, the one that lets go last wins.

Older pages kept everything under the key "five-singers.career", at first with no solo scores, takes
or help. This page reads that **older save** whole, and adds its entries.

When a change can't be saved, the page says so, and tries again with the next one, or on Try again.
If a text can't be read, the page says so, does without it, and keeps it with ".unread" added to its
key. An entry is moved there at once, and the older save when something is next saved.

## What must always hold

Each rule here says what proves it for every input, and what is only tested. The files are in
site/src. Proofs outside rules/ rest on Stet's experimental model of a page.

1. **Exactly one picture is taken on each flash's beat, and none on any other,** however slowly the
   screen draws. It's of that beat's own moment and pose, and the dots and lit rings come from the
   same pictures. This is proved (rules/show.stet, rules/forecast.stet). That a routine has at least
   one flash, and has them in order, is checked each time one is made.
2. **Each ring is matched to a different singer, and no other such matching scores higher.** A show
   scores 100% just when every picture can give all five rings a singer within 25 cm. This is
   proved, with the average and the discs (rules/casting.stet, picture.stet, show.stet and
   career.stet). So are the figures above for a singer's points, but their exact curve is only
   tested.
3. **Every routine is generated from a release that scores 100%.** This is proved
   (rules/routine.stet, rules/show.stet). That the sliders reach every release is only tested
   (views/desk.tests).
4. **A link or a saved score always means the same routine.** It's proved that each song's name
   leads back to it (rules/songs.stet). The routines are only pinned, by rules/songs.tests for the
   tour and 200 encores, and by slow/encores.stet for all 9,999. A change to the composer, the
   shapes or the swings' formula must leave those pins as they are.
5. **Dropping a song's best take earns exactly its best score.** It's proved that the same swings
   always score the same, and that a show which ties or beats the best gets the take, unless it's
   solo and ties a helped show (rules/show.stet, career.stet and ledger.stet). It's proved that the
   page drops the player's own swings, and records only a finished show of the open song, with
   those swings, and never Show me (app.stet). That it records every such show, and the Best take
   button, are only tested (views/reviews.tests, views/tools.tests).
6. **A solo score never falls, never exceeds the best, and never comes from a show dropped after
   help.** The first two are proved of each change to the scores, and so is that only a solo show
   changes it (rules/career.stet, rules/ledger.stet). It's proved that each kind of help asks to
   save the song as helped, and that a show starts as solo just if the song isn't helped and Coach
   is off (app.stet, coach.stet, game.stet). That it stays so until the show ends, and that help
   reaches other tabs, are only tested (views/award.tests, tabs.tests).
7. **Changing swings in one tab never loses a score, a solo score, a take or a song's help from
   another.** It's proved that entries share a key only if they're of the same song and kind, that
   a show gives way only to one that's as good, and that the entries give each song its swings as
   set, and all that it has earned and no more (rules/ledger.stet). The page is proved to write
   nothing but entries, set-aside texts and the sound's switch (app.stet). Nothing is proved of what
   the browser keeps, so writing entries and reading them back are only tested (saved.tests,
   tabs.tests, slow/two_tabs.mjs).
8. **From any swings, taking hints in any order ends at 100%, and help never asks for a change to
   swings that score 100%.** It's proved that the goal scores 100%, that no such release is nearer,
   and that each needed hint brings it nearer (rules/solutions.stet, rules/goal.stet). That Coach
   and the hint button use the right goal is only tested (coach.tests, views/hints.tests).
9. **Until a song is helped, the page gives away nothing of its goal.** This is only tested
   (views/hints.tests).
10. **Nothing done in a tab moves a singer while he's locked there.** It's proved that saved swings
    leave out whoever this tab has locked, and that a press on the stage and unlocking follow the
    locks that they're given (app.stet, saved.stet, rules/locks.stet, rules/reach.stet). That the
    controls give them this tab's locks, and that nothing else unlocks a singer, are only tested
    (padlocks.tests).
11. **Locking or unlocking changes no swing and no score, and isn't help.** It's proved that
    switching a padlock saves nothing, switches no other, and does nothing during a show, a drag or
    a held slide (padlocks.stet, rules/locks.stet). That the page shows no change is only tested
    (padlocks.tests).
12. **The arrow keys and L never act on any singer but the one whom the player last chose.** This is
    only tested (choice.tests).
13. **A touch that only scrolls the page, or only taps the stage, changes no swing.** This is only
    tested (gestures.tests).

Everything else is only tested. The proofs take the swings' motion as the code works it out, so
tests compare it with Newton's law, and see that a wider swing takes slightly longer. The proofs say
nothing of what's drawn, so page tests read back the band, the rings, the photographs and the
scores, and compare them with figures from a separate program. Tests also cover the controls, the
phone's layout and the times of the music's notes. Nothing tests how the styles look, or listens to
the sound.

## Limits and known faults

- Escape only half gives up a slide. It puts the singer back and frees the padlocks, but if the
  slider is still held, the next move carries on the slide.
- On a phone, the hint button moves up by about 30 px after the first hint, so a second tap can miss.
- A scroll that starts on a singer's slider leaves him chosen if another singer's controls had the
  focus.
- If two tabs write the same entry within a few milliseconds, the later one wins, so the better of
  two shows that end together may be lost.
- A tab that's still running an older page doesn't see the entries, and its swings count only in
  songs where this page has set none. The oldest page also drops the older save's solo scores, takes
  and help.
- A browser's 5 MB holds about 9,000 songs that have all four entries, or fewer beside a large older
  save.

The encores are less tidy than the tour, so a pose may be lopsided, or two rings may overlap, with
both numbers drawn on top. 5,478 encores have two poses, and the rest have three. Nos. 1228 and 8384
are the same routine, so help with one can earn a solo score in the other. These figures are tested.

| | The tour | Every encore | Encores that miss the tour's limit |
|-|-|-|-|
| How far a pose is from its named shape, for a typical singer | at most 27 cm | at most 35 cm (No. 3567) | 2,935 |
| The distance between two rings' centers | at least 38 cm | at least 18 cm (No. 4350) | 2,274 |
| The score for untouched swings | under 60% | at most 70% (No. 9860) | 38, of which 8 go silver |

## Working on it

    stet run --watch    # serves the page, and follows your edits
    stet prove          # proves the claims
    stet test           # runs the tests, some of them in Chromium
    stet release        # writes the site to site/dist

Two more checks take a few minutes each. After a change in site/src/rules, check every encore with
the first. After a change to how the page saves, race two real tabs with the second.

    stet build slow/encores.stet -o tmp/encores && tmp/encores
    stet build && node slow/two_tabs.mjs site/tmp/site

site/src/rules has the rules, as plain values and functions, and site/src/views has what's drawn.
The page's state is in site/src itself, and each file begins by saying what it holds. A file's tests
are beside it, except that those of two tabs are in tabs.tests. The page tests' helpers are in
testing.tests.

Of Stet's parts, the page uses the look, icons, dialog, toasts, shortcuts and extra/undo. It leaves
widgets/tabs, which might have suited the row of faces on a phone, because a wide screen shows all
five singers' controls at once from the same markup.
