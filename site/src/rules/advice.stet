// What the coach says.
import ./band { Release, Singer }
import ./swing { Swing }

pub const all_filled = "Every mark is filled. Drop them!"

pub fn advice_for(chosen: Singer, release: Release, goal: Release) -> Text {
  first = Singer.all.first_where(singer => release[Int(singer)] != goal[Int(singer)])
    else return all_filled
  needs = needs_of(release[Int(chosen)], goal[Int(chosen)])
  if needs.is_empty() {
    "{chosen.label} is set. Try {first.label}."
  } else {
    "{chosen.label} needs {needs.join(" and ")}."
  }
}

fn needs_of(swing: Swing, wanted: Swing) -> List<Text> {
  (rope, pull) = (wanted.rope - swing.rope, wanted.pull - swing.pull)
  var needs = List<Text>()
  if rope != 0 { needs.push("a {way(rope, "longer", "shorter")} rope") }
  if pull != 0 { needs.push("{way(pull, "more", "less")} pull") }
  needs
}

fn way(steps: Int, up: Str, down: Str) -> Text {
  word = if steps > 0 { up } else { down }
  if steps.abs() <= 3 { "slightly {word}" } else { word }
}
