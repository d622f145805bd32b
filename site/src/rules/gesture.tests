import ./band { release_of }

const before = release_of([(30, 25); 5])
const from_another_tab = release_of([(40, 10); 5])

test "a draft covers only the singers who've been moved, and goes when they're moved back" {
  var gesture = Gesture()
  gesture.move(:ash, Swing { rope: 31, pull: 25 }, before)
  gesture.move(:ash, Swing { rope: 32, pull: 25 }, from_another_tab)
  expect gesture.start == before and gesture.is_under_way() and not gesture.is_held()
  expect gesture.applied_to(from_another_tab)
    == release_of([(32, 25), (40, 10), (40, 10), (40, 10), (40, 10)])
  gesture.move(:ash, from_another_tab[0], from_another_tab)
  expect gesture == Gesture()
}

test "a slider that's scrolling is still ignored after its gesture has ended, and no other is" {
  var gesture = Gesture()
  gesture.hold_slider(:eli)
  gesture.set_scrolling(Slider { singer: :ash, part: :pull }, true)
  gesture.end()
  expect not gesture.is_under_way() and gesture.is_scrolling(Slider { singer: :ash, part: :pull })
  expect not gesture.is_scrolling(Slider { singer: :ash, part: :rope })
}
