// The other tastes that a crow might have, for all that her tiles show.
import ./taste { Comparisons, Pairing, Taste, Titles }

// Three habits bring words of their own. Listed and stacked comparisons both need just "and".
pub fn have_same_tiles(one: Taste, other: Taste) -> Bool {
  (one.asides is none) == (other.asides is none)
    and (one.oaths is none) == (other.oaths is none)
    and (one.comparisons is :paired) == (other.comparisons is :paired)
    and (one.comparisons is :doubled) == (other.comparisons is :doubled)
}

// Every mixture of habits that gives her tiles, including her own. There are up to 4,000.
pub fn mixtures_like(taste: Taste) -> List<Taste> {
  claim every other: Taste { result.has(other) == have_same_tiles(taste, other) }

  greetings_like(Taste { ..taste, greeting: :first })
    + greetings_like(Taste { ..taste, greeting: :last })
}

// The mixtures like this one that have its greeting in the same place.
fn greetings_like(taste: Taste) -> List<Taste> {
  claim every other: Taste {
    result.has(other) == (have_same_tiles(taste, other) and other.greeting == taste.greeting)
  }

  ways_with_titles().flat_map(titles => remarks_like(Taste { ..taste, titles }))
}

// The mixtures like this one that have its greeting and its titles.
fn remarks_like(taste: Taste) -> List<Taste> {
  claim every other: Taste {
    result.has(other)
      == (have_same_tiles(taste, other)
        and other.greeting == taste.greeting
        and other.titles == taste.titles)
  }

  joined_like(taste.comparisons)
    .flat_map(comparisons => Pairing.all.flat_map(treasures => nestings_like(Taste {
      ..taste,
      comparisons,
      treasures,
    })))
}

// The mixtures like this one that differ only in how they pair their asides and oaths.
fn nestings_like(taste: Taste) -> List<Taste> {
  claim every other: Taste {
    result.has(other)
      == (have_same_tiles(taste, other)
        and other == Taste { ..taste, asides: other.asides, oaths: other.oaths })
  }

  paired_like(taste.asides)
    .flat_map(asides => paired_like(taste.oaths).map(oaths => Taste { ..taste, asides, oaths }))
}

fn ways_with_titles() -> List<Titles> {
  claim every titles: Titles { result.has(titles) }

  [Titles.unlimited, :two_each, :one_for_two] + Pairing.all.map(pairing => Titles.one_each(pairing))
}

fn joined_like(comparisons: Comparisons) -> List<Comparisons> {
  if comparisons is :listed | :stacked { [:listed, :stacked] } else { [comparisons] }
}

fn paired_like(habit: Pairing?) -> List<Pairing?> {
  claim every other: Pairing? { result.has(other) == ((other is none) == (habit is none)) }

  if habit is none { [none] } else { Pairing.all.map(pairing => some(pairing)) }
}

pub fn habits_apart(one: Taste, other: Taste) -> Int {
  [
    one.greeting != other.greeting,
    one.titles != other.titles,
    one.comparisons != other.comparisons,
    one.treasures != other.treasures,
    one.asides != other.asides,
    one.oaths != other.oaths,
  ].count(differs => differs)
}
