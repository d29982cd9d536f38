// All 11,520 mixtures of habits, for the tests to go through. Keep it apart from mixtures.stet.
import ./taste { Comparisons, Greeting, Pairing, Taste, Titles }

pub fn tastes_with(greeting: Greeting, comparisons: Comparisons) -> List<Taste> {
  ways_with_titles = [Titles.unlimited, :two_each, :one_for_two]
    + Pairing.all.map(pairing => Titles.one_each(pairing))
  var optional_pairings: List<Pairing?> = [none]
  for pairing in Pairing.all { optional_pairings.push(pairing) }

  var tastes = List<Taste>()
  for titles in ways_with_titles {
    for treasures in Pairing.all {
      for asides in optional_pairings {
        tastes += optional_pairings.map(oaths => Taste {
          greeting,
          titles,
          comparisons,
          treasures,
          asides,
          oaths,
        })
      }
    }
  }

  tastes
}

pub fn all_tastes() -> List<Taste> {
  Greeting.all.flat_map(greeting => Comparisons.all.flat_map(it => tastes_with(greeting, it)))
}
