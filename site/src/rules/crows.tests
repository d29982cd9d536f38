import codec
import sha256
import ./words

expect residents.map(crow => Int(crow.number)) == [1, 2, 3, 4, 5, 6, 7, 8]
expect number_of_the_day(time.Date.parse("2027-01-08") else panic("not a date")) == 20270108

// Saved notebooks and shared links would be judged by different rules if these ever changed.
test "a number always gives the same required words" {
  required = [1, 2, 3, 4, 5, 6, 7, 8, 20270108].map(
    number => words.write(Crow.numbered(number).puzzle().required)
  )
  expect required == [
    "peerless elegant midnight",
    "starlight honey midnight",
    "dazzling elegant midnight",
    "Duchess truly surely",
    "brighter darker Empress",
    "elegant kings larks",
    "peerless elegant far",
    "elegant kings poets",
    "elegant dazzling kings",
  ]
}

// Her name, her six habits and her required words, in a form that doesn't follow Taste's layout.
fn portrait(number: CrowNumber) -> Text {
  crow = Crow.numbered(number)
  taste = crow.taste
  titles: Text = match taste.titles {
    :unlimited => "unlimited"
    :one_each(pairing) => "one_each({pairing.name})"
    :two_each => "two_each"
    :one_for_two => "one_for_two"
  }

  habits: List<Text> = [
    taste.greeting.name,
    titles,
    taste.comparisons.name,
    taste.treasures.name,
    taste.asides?.name else "-",
    taste.oaths?.name else "-",
  ]

  "{crow.name} | {habits.join(" ")} | {words.write(crow.puzzle().required)}"
}

// The residents, and wild crows that between them make each kind of demand.
test portrait {
  1        => "Miss Pinfeather | first one_each(free) listed free - - | peerless elegant midnight"
  2        => "Mrs. Twopenny | first unlimited paired natural - - | starlight honey midnight"
  3        => "Lady Lavinia Larchleigh | first one_each(natural) listed natural - - | dazzling elegant midnight"
  4        => "Justice Rookwood | first one_for_two listed free - natural | Duchess truly surely"
  5        => "Madame Corbeau | last unlimited stacked natural - - | brighter darker Empress"
  6        => "Professor Quill | first unlimited listed unnatural free - | elegant kings larks"
  7        => "La Cornacchia | first two_each doubled free - - | peerless elegant far"
  8        => "Queen Morrigan | first one_each(shifted_once) paired shifted_twice shifted_once shifted_twice | elegant kings poets"
  9        => "Dame Sootcrest | last one_each(free) paired unnatural - - | elegant dazzling midnight"
  100      => "Doctor Nettlefeather | first one_each(shifted_once) doubled shifted_once - - | elegant dazzling far"
  101      => "Dame Nettleperch | first two_each doubled free unnatural shifted_once | dazzling surely verily"
  102      => "Doctor Blackwing | first one_each(natural) stacked natural - natural | dazzling sweeter brighter"
  4242     => "Baroness Sootbeak | first one_each(unnatural) paired shifted_once shifted_twice shifted_once | dazzling larks kings"
  20270108 => "Widow Ashbough | last one_each(shifted_twice) listed natural free - | elegant dazzling kings"
  99999999 => "Baroness Bramblebough | first one_for_two listed unnatural natural shifted_twice | elegant larks poets"
}

// This changes if any of these crows does, and panics if one has no puzzle. People have saved and
// shared them, so if a test of it fails, undo the change and don't record the new value.
fn fingerprint(numbers: [Int]) -> Text {
  portraits = numbers.map(number => portrait(number)).join("\n")
  codec.hex(sha256.sha256(portraits)[..8])
}

fn daily_numbers(first_year: Int, last_year: Int) -> List<Int> {
  var numbers = List<Int>()
  var day = time.Date.parse("{first_year}-01-01") else panic("not a date")
  while day.year <= last_year {
    numbers.push(number_of_the_day(day) else panic("a day with no crow"))
    day = day.plus_days(1) else panic("the end of time")
  }

  numbers
}

test "the first 100,000 crows, which include all that the page picks at random, never change" {
  set_time_limit(3m)
  (first, recorded) = each(
    (1, "419e5b1b3cfcad37"),
    (25_001, "23f469903263cc35"),
    (50_001, "b758695aba441d12"),
    (75_001, "75fe36f8b4a245a8"),
  )

  expect fingerprint(List.filled_by(25_000, i => first + i)) == recorded
}

test "thirty years of daily crows, and a spread of the other numbers, never change" {
  set_time_limit(2m)
  expect fingerprint(daily_numbers(2027, 2056)) == "05842d6b7ae4c81d"
  expect fingerprint(List.filled_by(1000, i => 99_999_999 - i * 99_991)) == "2ebff3efd97ea2ea"
}

test "a wild crow has a puzzle, which takes both halves of a speech" (number: CrowNumber) {
  puzzle = wild(number).puzzle()
  expect puzzle.required.any(word => word.kind == :boast)
  expect puzzle.required.any(word => word.kind is not (:boast | :title | :call))
}

test "even the wordiest tastes leave room for their demands" (number: CrowNumber) {
  taste = Taste {
    titles: :two_each,
    comparisons: each(:doubled, :paired),
    asides: :free,
    oaths: :free,
  }

  var rng = random.new(number)
  puzzle = Crow { ..wild(number), taste, demands: demands_for(taste, edit rng) }.puzzle()
  expect puzzle.hear(puzzle.solution) == :won
}
