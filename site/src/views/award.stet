// The discs that a good show earns.
import ../rules/career { Disc, disc_for }
import ../rules/songs { Song }
import ../saved

pub view Record(disc: Disc) {
  <span class="record {disc.name}" role="img" aria-label="{disc.label} disc"></span>
}

// A song's best score, with its disc, and its best solo score if it has one. It draws nothing for a
// song that hasn't been played.
pub view Best(song: Song) {
  best = saved.career.best(song) else return

  <span class="scores">
    <span class="best">
      if disc_for(best) is some(disc) { <Record disc={disc}/> }
      "{best}%"
    </span>
    if saved.career.best_solo(song) is some(solo) { <small class="solo">"Solo {solo}%"</small> }
  </span>
}
