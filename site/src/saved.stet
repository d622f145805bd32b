// The player's career, which the browser keeps and every tab shares.
import storage
import widgets/toasts
import ./rig
import ./rules/band { Release }
import ./rules/career { Career }
import ./rules/locks { Locks }
import ./rules/picture { Percent }
import ./rules/songs { Song }

live slot = storage.slot("five-singers.career", Career(), on.outside_change: rig.hear_other_tab())

pub live career = @slot.value

task warn_of_loss {
  run while @slot.is_unreadable

  toasts.show(
    "Your saved swings and scores couldn't be read, so you're starting afresh.",
    kind: :warning,
    duration: 0s,
  )
}

// A locked singer keeps his newest saved swing, even one that this tab hasn't yet heard of.
pub fn set_release(song: Song, release: Release, locks: Locks) {
  @slot.change(it => it.set_release(song, release, locks))
}

pub fn record(song: Song, score: Percent, release: Release, is_solo: Bool) {
  @slot.change(it => it.record(song, score, release, is_solo))
}

pub fn mark_helped(song: Song) { @slot.change(it => it.mark_helped(song)) }
