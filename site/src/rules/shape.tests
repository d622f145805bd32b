fn formation_of(points: [(i16, i16); 5]) -> Formation {
  var spots = [Spot { x: 0, y: 0 }; 5]
  for i, (x, y) in points { spots[i] = Spot { x, y } }
  spots
}

fn nearest_shape(formation: Formation) -> Shape? {
  Shape.all.min_by(shape => Silhouette(formation).roughness(shape))
}

test "a V is known wherever it is, and whoever is at its tip" {
  vee = formation_of([(100, 500), (340, 300), (-140, 300), (220, 400), (-20, 400)])
  expect Silhouette(vee).roughness(:vee) < 0.01
  expect nearest_shape(vee) == :vee
}

test "a diagonal that rises is higher on the right" {
  expect nearest_shape(formation_of([(0, 500), (100, 440), (200, 380), (300, 320), (400, 260)]))
    == :climb
}

test "a line with one singer 50 centimeters low is 20 out" {
  line = formation_of([(0, 300), (130, 300), (260, 350), (390, 300), (520, 300)])
  expect Silhouette(line).roughness(:line).is_near(20.0, 0.01)
}

test "five singers in one spot aren't any shape" {
  expect Shape.all.all(shape => Silhouette([Spot { x: 0, y: 300 }; 5]).roughness(shape) > 60.0)
}

test "a huddle's outline goes round it, and back to where it began" {
  huddle = formation_of([(0, 224), (71, 277), (44, 361), (-44, 361), (-71, 277)])
  expect Shape.huddle.outline(huddle).map(spot => Int(spot.x)) == [-71, 0, 71, 44, -44, -71]
}
