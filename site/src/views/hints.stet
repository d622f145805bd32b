// Help for a player who's stuck.
import icons { Icon }
import ../choice
import ../coach
import ../game
import ../rig
import ../saved

pub view Hints() {
  live swing = rig.release[Int(choice.singer)]
  live wanted = coach.target.map(goal => goal[Int(choice.singer)])
  live is_needless = coach.is_perfect or @wanted == @swing
  live offer: Text = if @wanted is none {
    "Hint for {choice.singer.label}"
  } else if @wanted == @swing {
    "{choice.singer.label} is set"
  } else if @wanted?.rope == @swing.rope {
    "Hint: {choice.singer.label}'s pull"
  } else {
    "Hint: {choice.singer.label}'s rope"
  }

  <div class="hints">
    <button id="hint" disabled={game.is_playing or @is_needless} on.click={coach.take_hint()}>
      <Icon name={icons.lightbulb}/>{@offer}
    </button>
    <button disabled={game.is_playing} on.click={game.demonstrate()}>
      <Icon name={icons.eye}/>"Show me"
    </button>
    <HelpWarning subject="A hint or Show me"/>
  </div>
}

pub view HelpWarning(subject: Str) {
  if not saved.career.is_helped(game.song) {
    <p class="price">"{subject} marks this song as helped for good, so no later show is solo."</p>
  }
}
