import ./crows { residents }
import ./every_taste { all_tastes }
import ./words { Word }

expect residents.map(crow => mixtures_like(crow.taste).size)
  == [160, 80, 160, 800, 160, 800, 80, 2000]

expect habits_apart(residents[0].taste, residents[0].taste) == 0
expect habits_apart(residents[0].taste, residents[2].taste) == 2
expect habits_apart(residents[4].taste, residents[7].taste) == 6

test "the mixtures like a taste are just those whose grammars mention the same words" {
  set_time_limit(2m)
  var by_tiles = Map<List<Word>, List<Taste>>()
  for taste in all_tastes() {
    rules = taste.grammar().rules
    tiles = Word.all.filter(word => rules.any(rule => rule.mentions(word)))
    by_tiles.get_or_insert(tiles, []).push(taste)
  }

  expect by_tiles.size == 12 and by_tiles.values().sum(tastes => tastes.size) == 11_520
  for _, tastes in by_tiles {
    alike = Set.of(tastes)
    for at in 0..tastes.size by 37 {
      found = mixtures_like(tastes[at])
      expect found.size == tastes.size and Set.of(found) == alike
    }
  }
}
