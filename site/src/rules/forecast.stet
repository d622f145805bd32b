// What a release would do, worked out without playing the song.
import ./band { Release, formation_at }
import ./picture { Picture }
import ./routine { Routine }
import ./show { Show }

// These come from a Show, so the chalk marks can't disagree with the camera.
pub fn pictures_for(routine: Routine, release: Release) -> List<Picture> {
  claim result.size == routine.poses.size
  claim every i, pose in routine.poses {
    result[i].places == pose.places
      and result[i].singers == formation_at(release, pose.beat * routine.tempo)
  }

  var show = Show(routine, release)
  show.advance_to(routine.length_ms())
  show.pictures
}
