import ./words

expect residents.map(crow => Int(crow.number)) == [1, 2, 3, 4, 5, 6, 7, 8]
expect number_of_the_day(time.Date.parse("2027-01-08") else panic("not a date")) == 20270108

// Saved notebooks and shared links would be judged by different rules if these ever changed.
test "a number always gives the same required words" {
  required = [1, 2, 3, 4, 5, 6, 7, 8, 20270108].map(
    number => words.write(Crow.numbered(number).puzzle().required)
  )
  expect required == [
    "peerless elegant midnight",
    "starlight honey midnight",
    "dazzling elegant midnight",
    "Duchess truly surely",
    "brighter darker Empress",
    "elegant kings larks",
    "peerless elegant far",
    "elegant kings poets",
    "elegant dazzling kings",
  ]
}

test "a wild crow has a puzzle, which takes both halves of a speech" (number: CrowNumber) {
  puzzle = wild(number).puzzle()
  expect puzzle.required.any(word => word.kind == :boast)
  expect puzzle.required.any(word => word.kind is not (:boast | :title | :call))
}

test "even the wordiest tastes leave room for their demands" (number: CrowNumber) {
  taste = Taste {
    titles: :two_each,
    comparisons: each(:doubled, :paired),
    asides: :free,
    oaths: :free,
  }

  var rng = random.new(number)
  puzzle = Crow { ..wild(number), taste, demands: demands_for(taste, edit rng) }.puzzle()
  expect puzzle.hear(puzzle.solution) == :won
}
