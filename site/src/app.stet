// The page's frame, and the claims that cover all of its handlers.
import icons { Icon }
import widgets/toasts
import ./coach
import ./game
import ./history
import ./keys
import ./padlocks
import ./rig
import ./rules/career { Career }
import ./rules/goal { hinted }
import ./rules/ledger { Ledger }
import ./rules/locks { Locks }
import ./rules/show { Show }
import ./saved
import ./speakers
import ./views/desk { Desk }
import ./views/timeline { Timeline }
import ./views/tools { Tools }
import ./views/hints { Hints }
import ./views/how_to_play { HowToPlayButton, Steps }
import ./views/reviews { Reviews }
import ./views/setlist { SongButton }
import ./views/shots { ShotList }
import ./views/stage { Stage }

// A best score can't be taken back, so nothing saves one but that of the show on stage, once it has
// ended. Its take is the swings that were dropped, whatever another tab has done to them since.
claim before saved.record(_, score, release, _) {
  any Show.score(scored) returned earned {
    earned == score and scored.is_over() and game.show == scored and scored.release == release
  }
}

// It's saved for the song that's open, and never for a demonstration.
claim before saved.record(song, _, _, _) { song == game.song and game.phase == :performing }

// It's saved as solo just if it was solo at the drop.
claim before saved.record(_, _, _, is_solo) { is_solo == game.is_solo }

// Help marks the song that's open, and a demonstration doesn't start until it has.
claim before saved.mark_helped(song) { song == game.song }

claim before game.begin(phase, _) {
  if phase == :demonstrating { saved.mark_helped returned _ }
}

claim never uses hinted except [coach.take_hint]

// A show that isn't a demonstration is dropped from the player's own swings.
claim before game.begin(phase, release) {
  if phase == :performing { release == rig.release }
}

// Swings are saved only under this tab's locks, and so never move a singer who's locked here.
claim before saved.set_release(_, _, locks) { locks == padlocks.locks }

// Only Undo, Redo, a hint and Best take get past a lock, which they do by opening it.
claim never uses Locks.open_for except [
  history.undo,
  history.redo,
  coach.take_hint,
  tools.restore_best_take,
]

// Nothing gets into the career but scores, swings and marks that were saved as above.
claim never uses saved.save except [saved.record, saved.set_release, saved.mark_helped]
claim never uses Career.record except [Ledger.onto]
claim never uses Career.set_release except [Ledger.onto]

claim never uses Storage.set except [saved.write_unsaved, saved.set_aside_spoiled, speakers.toggle]

view Page() {
  <div class="hall dark" on.keydown={keys.press(event)}>
    <title>"{game.song.title()} · Five Singers on Swings"</title>
    <header>
      <h1>"Five Singers " <span>"on Swings"</span></h1>
      <SongButton/>
      <button
        class="ghost icon end"
        aria-label="Sound"
        aria-pressed={not speakers.is_muted}
        on.click={speakers.toggle()}
      >
        <Icon name={if speakers.is_muted { icons.volume_x } else { icons.volume_2 }}/>
      </button>
      <HowToPlayButton/>
    </header>
    <main>
      <div class="floor">
        <Stage/>
        <Timeline/>
        <Tools/>
        <div class="desk-space"><Desk/></div>
      </div>
      <aside>
        <DropButton/>
        <ShotList/>
        <Hints/>
        if game.routine.poses.size == 1 { <div class="primer"><Steps/></div> }
      </aside>
    </main>
    if game.phase == :reviewing and game.show is some(show) { <Reviews show={show}/> }
    <toasts.ToastList/>
  </div>
}

// One button does both jobs, so that it keeps the keyboard's focus through a show.
view DropButton() {
  <button class="drop" class.primary={not game.is_playing} on.click={game.drop_or_stop()}>
    if game.is_playing {
      <Icon name={icons.square}/>"Stop"
    } else {
      <Icon name={icons.play}/>"Drop them!"
    }
  </button>
}
