// The discs that a good show earns.
import ../rules/career { Disc, disc_for }
import ../rules/picture { Percent }

pub view Record(disc: Disc) {
  <span class="record {disc.name}" role="img" aria-label="{disc.label} disc"></span>
}

// A song's best score, with its disc. It draws nothing for a song that hasn't been played.
pub view Best(score: Percent?) {
  best = score else return

  <span class="best">
    if disc_for(best) is some(disc) { <Record disc={disc}/> }
    "{best}%"
  </span>
}
