import ./band { release_of }

const start = release_of([(30, 25); 5])

fn advice_toward(rope: Int, pull: Int) -> Text {
  advice_for(:dex, start, release_of([(30, 25), (30, 25), (30, 25), (rope, pull), (30, 25)]))
}

expect advice_toward(26, 29) == "Dex needs a shorter rope and more pull."
expect advice_toward(34, 21) == "Dex needs a longer rope and less pull."
expect advice_toward(27, 28) == "Dex needs a slightly shorter rope and slightly more pull."
expect advice_toward(33, 22) == "Dex needs a slightly longer rope and slightly less pull."
expect advice_toward(31, 25) == "Dex needs a slightly longer rope."
expect advice_toward(30, 24) == "Dex needs slightly less pull."
expect advice_toward(30, 25) == "Every mark is filled. Drop them!"

test "a singer who's set passes to the first who isn't, and not to the next" {
  goal = release_of([(30, 25), (30, 26), (30, 25), (40, 25), (30, 25)])
  expect advice_for(:cruz, start, goal) == "Cruz is set. Try Benji."
}
