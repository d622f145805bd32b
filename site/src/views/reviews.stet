// The morning paper, which reports on a show that has ended.
import widgets/dialog
import ../game
import ../rules/career { Disc, disc_for }
import ../rules/picture { Percent, Picture }
import ../rules/show { Show }
import ./award { Record }
import ./photo { Photo }

table headline(disc: Disc?, score: Percent) -> Str {
  :platinum | _        => "Five hearts swing as one"
  :gold     | _        => "Boys reach dizzy new heights"
  :silver   | _        => "Band gets into the swing of it"
  none      | 45..=100 => "Fans left hanging"
  none      | _        => "Split rumors as band drifts apart"
}

fn next_disc(score: Percent) -> Text {
  disc = Disc.all.first_where(disc => disc.least_score > score) else return "Every mark was hit."
  "{disc.label} takes {disc.least_score}%."
}

// Names whoever was furthest from the place that he was matched to.
fn gossip(picture: Picture) -> Text {
  if picture.filled_count() == 5 { return "All five on their marks." }
  worst = [0, 1, 2, 3, 4].max_by(
    place => picture.places[place].squared_distance(picture.singer_at(place))
  ) else panic("a pose has five places")
  meters = picture.places[worst].distance(picture.singer_at(worst)) / 100.0
  "{picture.filled_count()} of 5 on their marks. {picture.casting[worst].label} was {meters.to_fixed(1)} m out."
}

pub view Reviews(show: Show) {
  live score = show.score()
  live disc = disc_for(@score)

  <dialog.Dialog class="paper light" aria-label="The reviews" on.close={game.stop()}>
    <p class="masthead">"The Daily Scream"</p>
    <div class="lead">
      <hgroup>
        <h2>{headline(@disc, @score)}</h2>
        <p class="verdict">
          if @disc is some(disc) { "“{game.song.title()}” goes {disc.name}. " }
          {next_disc(@score)}
        </p>
        if game.is_solo {
          <p class="unaided">"It was a solo show, rigged with no help."</p>
        }
      </hgroup>
      if @disc is some(disc) { <Record disc={disc}/> }
      <p class="total">"{@score}%"</p>
    </div>
    <div class="spread" class.pairs={show.pictures.size == 4}>
      for i, picture in show.pictures key i {
        pose = show.routine.poses[i]
        <figure>
          <Photo pose={pose} picture={picture}/>
          <figcaption><b>"{pose.shape.label}, {picture.score}%. "</b>{gossip(picture)}</figcaption>
        </figure>
      }
    </div>
    <footer>
      <button class.primary={@disc is none} autofocus={@disc is none} on.click={game.stop()}>
        "Back to the swings"
      </button>
      <button
        class.primary={@disc is not none}
        autofocus={@disc is not none}
        on.click={game.go_to(game.song.next())}
      >
        "Next song"
      </button>
    </footer>
  </dialog.Dialog>
}
