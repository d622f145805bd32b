# Five Singers on Swings

A boy band's stage show has five swings and no motors. Set each rope's length and how far back it
starts, drop all five at the first bar, and have them drift into a diagonal, a V or a huddle just as
the camera flashes.

It's a web page of HTML and SVG, written in Stet. Stet's pages are experimental, and this one has
been tried only in Chromium.

    stet run --watch    # serves it at http://127.0.0.1:8080, and needs Node 22.15 or later
    stet prove          # proves the claims
    stet test           # runs the tests, some of them in Chromium
    stet release        # writes the site to site/dist

## How to play

1. **Drag a singer,** or use his sliders or the arrow keys. A rope is 2.0 to 5.5 m long, and can be
   pulled back up to 60°.
2. **Land his numbered dots in rings of the same number.** A dot is where he'll be at that flash.
   Any singer can take any ring. Press a pose's card, or slide along the waves, to rehearse a moment.
3. **Drop them.** The pictures are averaged, and a song goes silver at 65%, gold at 85% and
   platinum at 100%.

There's a tour of eight songs, and then 9,999 encores that are composed in the browser from their
numbers. The address names the song, so it can be sent to a friend. The browser keeps each song's
swings and best score. Hints cost nothing. "Show me" plays the release behind a routine, and neither
that nor a stopped show is scored.

## The rules that it keeps

These are proved, for every input:

- **Exactly one picture is taken on each marked beat,** and none on any other, however the frames
  fall. It's of the band at that beat's own moment, and is compared with that beat's pose
  (show.stet).
- **Each place in a pose is matched to a different singer, and no other such matching scores
  higher** (casting.stet, picture.stet).
- **Every routine is generated from a release that achieves it.** Playing that release to the end
  scores 100% (routine.stet, show.stet).
- A picture scores 100% just when all five places can be given different singers who are on their
  marks, and a show does just when all its pictures do. Being nearer a place never earns fewer
  points for it (picture.stet, show.stet).
- Recording a score never lowers a best score (career.stet).

The proofs take a singer's position, and the distance between two points, as the code works them
out. Those are only tested, as is the rest:

- The swings are true pendulums. Their formula is compared with Newton's law, stepped a millisecond
  at a time. Every setting is tried to see that a wider swing takes slightly longer.
- "On his mark" means within 25 cm, and the points are halved at about 75 cm.
- A pose looks like its name. That's checked for the whole tour, but for only a few encores, and
  some encores are lopsided.
- The page gives the rules the right swings and the right time, and draws and reports what they
  return. Page tests read back positions, scores and captions, and compare them with figures from a
  separate program.
- Dragging, the keys, Undo, saving, two tabs at once, links and the phone's layout.
- The times of the count-in, the shutter and the singers' notes. No test listens to the sound.

## The code

- site/src/rules has the rules, as plain values and functions. composer.stet searches for releases
  that make tidy shapes, and songs.stet has the best that it found.
- game.stet, rig.stet and saved.stet in site/src have the page's state, and keys.stet and
  speakers.stet have the keyboard and the sound.
- site/src/views has what's drawn, with each file's styles and tests beside it.

Of Stet's parts, it uses the look, icons, dialog, toasts, shortcuts and extra/undo. It leaves
widgets/tabs, which might have suited the row of faces on a phone, because a wide screen shows all
five singers' controls at once from the same markup.
