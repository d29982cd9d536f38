// The other tastes that a crow might have, for all that her tiles show.
import ./taste { Comparisons, Greeting, Pairing, Taste, Titles }

// Three habits bring words of their own. Listed and stacked comparisons both need just "and".
pub spec fn have_same_tiles(one: Taste, other: Taste) -> Bool {
  (one.asides is none) == (other.asides is none)
    and (one.oaths is none) == (other.oaths is none)
    and (one.comparisons is :paired) == (other.comparisons is :paired)
    and (one.comparisons is :doubled) == (other.comparisons is :doubled)
}

// Every mixture of habits that gives her tiles, including her own. There are up to 4,000.
pub fn mixtures_like(taste: Taste) -> List<Taste> {
  claim every other: Taste { result.has(other) == have_same_tiles(taste, other) }

  Greeting.all
    .map(greeting => Taste { ..taste, greeting })
    .flat_map(it => ways_with_titles().map(titles => Taste { ..it, titles }))
    .flat_map(it => joined_like(taste.comparisons).map(comparisons => Taste { ..it, comparisons }))
    .flat_map(it => Pairing.all.map(treasures => Taste { ..it, treasures }))
    .flat_map(it => paired_like(taste.asides).map(asides => Taste { ..it, asides }))
    .flat_map(it => paired_like(taste.oaths).map(oaths => Taste { ..it, oaths }))
}

fn ways_with_titles() -> List<Titles> {
  [Titles.unlimited, :two_each, :one_for_two] + Pairing.all.map(pairing => Titles.one_each(pairing))
}

fn joined_like(comparisons: Comparisons) -> List<Comparisons> {
  if comparisons is :listed | :stacked { [:listed, :stacked] } else { [comparisons] }
}

fn paired_like(habit: Pairing?) -> List<Pairing?> {
  if habit is none { [none] } else { Pairing.all.map(pairing => some(pairing)) }
}

pub fn habits_apart(one: Taste, other: Taste) -> Int {
  [
    one.greeting != other.greeting,
    one.titles != other.titles,
    one.comparisons != other.comparisons,
    one.treasures != other.treasures,
    one.asides != other.asides,
    one.oaths != other.oaths,
  ].count(differs => differs)
}
