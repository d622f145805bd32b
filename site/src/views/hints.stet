// Help for a player who's stuck.
import icons { Icon }
import ../coach
import ../game
import ../rig
import ../saved

pub view Hints() {
  live swing = rig.release[Int(rig.chosen)]
  live wanted = coach.target.map(goal => goal[Int(rig.chosen)])
  live is_needless = coach.is_perfect or @wanted == @swing
  live offer: Text = if @wanted is none {
    "Hint for {rig.chosen.label}"
  } else if @wanted == @swing {
    "{rig.chosen.label} is set"
  } else if @wanted?.rope == @swing.rope {
    "Hint: {rig.chosen.label}'s pull"
  } else {
    "Hint: {rig.chosen.label}'s rope"
  }

  <div class="hints">
    <button id="hint" disabled={game.is_playing or @is_needless} on.click={coach.take_hint()}>
      <Icon name={icons.lightbulb}/>{@offer}
    </button>
    <button disabled={game.is_playing} on.click={game.demonstrate()}>
      <Icon name={icons.eye}/>"Show me"
    </button>
    <HelpWarning subject="A hint or Show me"/>
  </div>
}

pub view HelpWarning(subject: Str) {
  if not saved.career.is_helped(game.song) {
    <p class="price">"{subject} marks this song as helped for good, so no later show is solo."</p>
  }
}
