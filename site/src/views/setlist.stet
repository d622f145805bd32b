// The list of songs, and the header's button that opens it.
import icons { Icon }
import widgets/dialog
import ../game
import ../rules/songs { EncoreNumber, Song, Track, last_encore }
import ./award { Best }

pub view SongButton() {
  var is_open = false

  <button class="ghost song" aria-label="Setlist" on.click={@is_open = true}>
    <Icon name={icons.list_music}/>
    <span class="title">{game.song.title()}</span>
    <Best song={game.song}/>
    <Icon name={icons.chevron_down}/>
  </button>
  if @is_open { <Setlist on.close={@is_open = false}/> }
}

view Setlist(on.close) {
  fn pick(song: Song) {
    game.go_to(song)
    on.close()
  }

  <dialog.Dialog aria-label="The setlist" on.close={on.close()}>
    <header>
      <h2>"Setlist"</h2>
      <button class="ghost icon" aria-label="Close" on.click={on.close()}>
        <Icon name={icons.x}/>
      </button>
    </header>
    <ol class="tracks">
      for track in Track.all {
        <li><TrackButton track={track} on.pick={pick(:tour(track))}/></li>
      }
    </ol>
    <Encores on.pick={pick(:encore(value))}/>
  </dialog.Dialog>
}

view TrackButton(track: Track, on.pick) {
  live song = Song.tour(track)
  live poses = @song.routine().poses.map(pose => pose.shape.label).join(" · ")

  <button class="plain track" aria-current={if @song == game.song { "true" }} on.click={on.pick()}>
    <span class="position">{Int(track) + 1}</span>
    <span class="about"><b>{track.title}</b><small>{@poses}</small></span>
    <Best song={@song}/>
  </button>
}

view Encores(on.pick: EncoreNumber) {
  var number: EncoreNumber? = none

  <form class="encores" on.submit={if @number is some(number) { on.pick(number) }}>
    <h3>"Encores"</h3>
    <p>
      "Each number up to {last_encore.with_commas()} composes a routine. Send a friend the page's address, and they'll get the same one."
    </p>
    <div class="choices">
      <input
        inputmode="numeric"
        aria-label="Encore number"
        placeholder="Number"
        value={edit @number}
      />
      <button disabled={@number is none}>"Play it"</button>
      <button type="button" on.click={on.pick(1 + Random.below(last_encore))}>
        <Icon name={icons.dices}/>"Surprise me"
      </button>
    </div>
  </form>
}
