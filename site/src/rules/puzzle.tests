import ./crows { Crow, CrowNumber }
import ./speeches { speech_of }
import ./taste { Taste }

fn draw(taste: Taste, kinds: [Kind; 3], seed: Int) -> Puzzle? {
  var rng = random.new(seed)
  Puzzle.draw(taste.grammar(), kinds, edit rng)
}

test "the required words are of the kinds asked for, and the tiles can spell the solution" (
  taste: Taste,
  seed: u16,
) {
  puzzle = draw(taste, [:boast, :title, :treasure], seed) else panic("no puzzle")
  expect puzzle.required.map(word => word.kind) == [:boast, :title, :treasure]
  expect puzzle.hear(puzzle.solution) == :won
  tiles = puzzle.tiles()
  expect puzzle.solution.all(word => tiles.has(word))
}

test "there's no puzzle if her grammar has no word of a kind" {
  expect draw(Taste {}, [:boast, :title, :oath], 1) is none
}

test "a speech wins only if it's whole and has all three words" {
  puzzle =
    draw(Taste { titles: :one_each(:free) }, [:boast, :boast, :boast], 1) else panic("no puzzle")
  expect puzzle.hear(speech_of("O dazzling elegant peerless Crow Duchess Duchess Duchess")) == :won
  expect puzzle.hear(speech_of("O dazzling elegant peerless Crow Duchess Duchess")) == :unfinished
  expect puzzle.hear(speech_of("O dazzling elegant peerless Duchess")) == :interrupted(4)
  expect puzzle.hear(speech_of("O dazzling peerless Crow Duchess Duchess")) == :lacking
  expect puzzle.missing_from(speech_of("O dazzling peerless Crow")) == [:elegant]

  boasts = "dazzling elegant peerless ".repeat(100)
  expect puzzle.hear(speech_of("O {boasts} Crow {"Empress ".repeat(300)}")) == :won
  expect puzzle.hear(speech_of("O {boasts} Crow {"Empress ".repeat(301)}")) == :interrupted(602)
}

test "a mumble can be any word of a winning speech but a required one" (number: CrowNumber) {
  puzzle = Crow.numbered(number).puzzle()
  for at, word in puzzle.solution {
    mumbled = puzzle.solution[..at] + [Word.mumble] + puzzle.solution[at + 1..]
    if puzzle.required.has(word) and not mumbled.has(word) {
      expect puzzle.hear(mumbled) == :lacking and puzzle.missing_from(mumbled) == [word]
    } else {
      expect puzzle.hear(mumbled) == :won
    }
  }
}

test "the fox gets no tile that she has no use for" {
  puzzle = draw(Taste {}, [:boast, :title, :treasure], 1) else panic("no puzzle")
  expect puzzle.tiles()
    == speech_of("O Crow dazzling elegant peerless Duchess Empress Princess your is than and")
      + speech_of("voice plumage gaze sweeter darker brighter honey midnight starlight")
}

// A crow's habits without her pairings, which don't change how long or how deep her speeches run.
fn unpaired(taste: Taste) -> Taste {
  Taste {
    ..taste,
    titles: if taste.titles is :one_each(_) { :one_each(:free) } else { taste.titles },
    treasures: :free,
    asides: if taste.asides is none { none } else { :free },
    oaths: if taste.oaths is none { none } else { :free },
  }
}

// There are too many crows to try each. But if a search would succeed forty times before it gives
// up, the odds that it never does are about 1 in 10^17.
test "every sort of wild crow finds her puzzle with plenty of derivations to spare" {
  set_time_limit(2m)
  var sorts = Set<(Taste, [Kind; 3])>()
  for number in 9..20_000 {
    crow = Crow.numbered(number)
    sorts.add((unpaired(crow.taste), crow.demands))
  }

  // Two greetings, three ways with titles, and 36 ways to combine the other habits with a demand.
  expect sorts.size == 2 * 3 * 36

  var rng = random.new(1)
  for (taste, kinds) in sorts {
    grammar = taste.grammar()
    var found = 0
    for _ in 0..most_derivations {
      speech = derive(grammar, longest_solution, edit rng) else continue
      if draw_words(speech, kinds, edit rng) is not none { found += 1 }
      if found == 40 { break }
    }

    expect found == 40
  }
}
