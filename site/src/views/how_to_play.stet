// How to play.
import icons { Icon }
import widgets/dialog
import widgets/shortcuts
import ../keys
import ../rules/career { Disc }
import ../rules/picture { mark_radius }

pub view Steps() {
  <ol class="steps">
    <li><b>"Pull a singer back. "</b>"Drag him down for more rope, and left for a wider swing."</li>
    <li>
      <b>"Land his dots in the rings. "</b>
      "Dot 1 is where he'll be at flash 1, and it can take any ring marked 1."
    </li>
    <li><b>"Drop all five at once. "</b>"There are no motors, so the rest is up to gravity."</li>
  </ol>
}

pub view HowToPlayButton() {
  var is_open = false

  <button class="ghost icon" aria-label="How to play" on.click={@is_open = true}>
    <Icon name={icons.circle_question_mark}/>
  </button>
  if @is_open { <HowToPlay on.close={@is_open = false}/> }
}

view HowToPlay(on.close) {
  live discs = Disc.all.map(disc => "{disc.name} at {disc.least_score}%").join(", ")

  <dialog.Dialog class="how-to-play" aria-label="Help" on.close={on.close()}>
    <header>
      <h2>"How to play"</h2>
      <button class="ghost icon" aria-label="Close" on.click={on.close()}>
        <Icon name={icons.x}/>
      </button>
    </header>
    <div class="parts">
      <div>
        <Steps/>
        <h3>"Stuck?"</h3>
        <p>
          "Set his rope first, so that his dotted arc runs through a ring of each number. Then tune his pull. A longer rope swings more slowly, and a wide swing takes slightly longer than a narrow one."
        </p>
        <p>"Press a pose's card, or slide along the waves, to rehearse that moment."</p>
        <h3>"Locks"</h3>
        <p>
          "Once a singer is right, lock him with his padlock, or with L. Then his sliders and the arrow keys don't move him, a press on the stage passes over him, and Start over resets only the others. Choose him by his face or his number to see his dots."
        </p>
        <p>
          "Undo, Redo, a hint and Best take unlock anyone they move. Locking isn't help, or a step for Undo. Locks belong to this tab, and go with a reload or a change of song."
        </p>
        <h3>"Getting help"</h3>
        <p>
          "Help aims at the nearest swings that score 100%, moving as few singers as it can, and then by as few steps. Coach picks out the chosen singer's rings, and the line under the waves says which way he must go. “Slightly” means one to three steps of 0.1 m or 1°. Coach is off after a reload or a change of song."
        </p>
        <p>
          "A hint sets his rope, and the next one his pull. Asking for one counts as help, even if he turns out to be set. Show me plays the choreographer's own release."
        </p>
        <h3>"The score"</h3>
        <p>
          "Each picture matches its five rings to five different singers, in the way that scores best. A singer within {mark_radius} cm of the ring that he's matched to gets full marks. If he's more use elsewhere, a ring may stay dark with a dot in it. The pictures are averaged, and a song goes {@discs}. Every song can reach 100%."
        </p>
        <p>
          "Coach, a hint or Show me marks the song as helped, for good. A show that's dropped before then is solo, and each song keeps its best solo score beside its best. Discs go by the best."
        </p>
        <p>
          "Best take puts back the swings that earned the song's best score, or the latest of those that tie. It can be undone, and doesn't count as help."
        </p>
      </div>
      <shortcuts.Sheet class="keys" commands={keys.commands}/>
    </div>
  </dialog.Dialog>
}
