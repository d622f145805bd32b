// The song that's being worked on, and the show that plays it.
import router
import widgets/toasts
import ./coach
import ./gestures
import ./history
import ./padlocks
import ./rig
import ./rules/band { Release }
import ./rules/forecast { pictures_for }
import ./rules/show { Show }
import ./rules/songs { Song }
import ./saved

pub const ticks_per_beat = 8

// A demonstration plays the release that the routine was made from, and isn't scored.
pub type Phase = rigging | performing | demonstrating | reviewing

pub var song = song_in_address() else saved.career.next_song()
pub live routine = @song.routine()
pub var phase = Phase.rigging

// The show that's playing, or else the last one that was played.
pub var show: Show? = none

// Whether that show was dropped before its song had any help.
pub var is_solo = false

// The milliseconds since the drop. It's negative while the band is counted in.
pub var clock_ms = 0

// How far into the song the band is being held, for a look. It's zero at the start.
pub var rehearsal_tick = 0

pub live is_playing = @phase is :performing | :demonstrating

pub live release_on_stage = if @is_playing and @show is some(show) {
  show.release
} else {
  rig.release
}

// The pictures that the swings would give as they're set now.
pub live forecast = pictures_for(@routine, rig.release)

// The moment of the song that the stage is showing.
pub live stage_ms = if @is_playing { max(@clock_ms, 0) } else { tick_ms(@rehearsal_tick) }

pub live rehearsed_pose =
  @routine.poses.find_where(pose => pose.beat * ticks_per_beat == @rehearsal_tick)

// The pose that's coming up, or that has only just been photographed.
pub live pose_in_view =
  @routine.poses.find_where(pose => @stage_ms < (pose.beat + 1) * @routine.tempo)

pub live pictures_taken = @show?.pictures.size else 0

// "Five, six, seven, eight" is called on half beats.
pub live count_in_ms = 2 * @routine.tempo

// A show is always of the song that's open, which is where its score will be saved.
tested claim if @show is some(show) { show.routine == @routine }

// The camera keeps up with the clock that moves the band.
tested claim if @is_playing { @show is some(show) and show.elapsed_ms == @stage_ms }

fn song_in_address() -> Song? { Song.from_id(try router.query("song")) }

pub fn go_to(next: Song) {
  if next == @song { return }
  open(next)
  router.push("?song={next.id()}")
}

// The address always names the song, so that it can be shared, and so that Back works.
task follow_address {
  restart on router.url

  if song_in_address() is some(named) {
    if named != @song { open(named) }
  } else {
    if router.query("song") is not none {
      toasts.show("That song isn't in the setlist, so here's another.")
    }

    router.replace("?song={@song.id()}")
  }
}

fn open(next: Song) {
  gestures.cancel()
  history.forget()
  padlocks.open_all()
  coach.turn_off()
  @song = next
  @phase = :rigging
  @show = none
  @rehearsal_tick = 0
}

pub fn tick_ms(tick: Int) -> Int { tick * @routine.tempo / ticks_per_beat }

pub fn rehearse(tick: Int) {
  if @is_playing { return }
  rig.commit()
  @rehearsal_tick = tick
}

// Goes to a pose's beat, or back to the start if that's where the band already is.
pub fn toggle_pose(index: Int) {
  rehearse(if @rehearsed_pose == index { 0 } else { @routine.poses[index].beat * ticks_per_beat })
}

pub fn drop_or_stop() {
  if @is_playing { stop() } else { begin(:performing, copy rig.release) }
}

pub fn demonstrate() {
  saved.mark_helped(@song)
  begin(:demonstrating, copy @routine.solution)
}

fn begin(next: Phase, release: Release) {
  claim if not old @is_playing { @phase == next and @show?.release == release }
  claim if not old @is_playing {
    @is_solo == not old (saved.career.is_helped(@song) or coach.is_on)
  }

  if @is_playing { return }

  // Coach counts even if the song's mark has gone, with a save that was spoiled or cleared.
  has_had_help = saved.career.is_helped(@song) or coach.is_on
  rehearse(0)
  @show = Show(@routine, release)
  @is_solo = not has_had_help
  @clock_ms = -@count_in_ms
  @phase = next
}

// A demonstration's pictures are taken down, so that they can't pass for the player's.
pub fn stop() {
  if @phase == :demonstrating { @show = none }
  @phase = :rigging
}

// The song follows the real clock, so slow frames or a hidden tab can't put it behind the music.
task play {
  run while @is_playing

  Window.scroll_into_view("stage")
  drop_time = Clock.monotonic() + @count_in_ms * 1ms
  while @show is some(playing) and not playing.is_over() {
    // A hidden tab gets no frames, but its show still has to end and be scored.
    await race(() => { _ = await Window.next_frame() }, () => await sleep(1s))
    @clock_ms = (Clock.monotonic() - drop_time).ms()
    if edit @show is some(current) { current.advance_to(@clock_ms) }
  }

  if @phase == :performing and @show is some(finished) {
    saved.record(@song, finished.score(), finished.release, @is_solo)
    @phase = :reviewing
  } else {
    stop()
  }
}
