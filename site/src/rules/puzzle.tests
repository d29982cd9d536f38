import ./taste { Taste }
import ./words

fn draw(taste: Taste, kinds: [Kind; 3], seed: Int) -> Puzzle? {
  var rng = random.new(seed)
  Puzzle.draw(taste.grammar(), kinds, edit rng)
}

fn said(text: Str) -> List<Word> { words.parse(text) else panic("a typo") }

test "the required words are of the kinds asked for, and the tiles can spell the solution" (
  taste: Taste,
  seed: u16,
) {
  puzzle = draw(taste, [:boast, :title, :treasure], seed) else panic("no puzzle")
  expect puzzle.required.map(word => word.kind) == [:boast, :title, :treasure]
  expect puzzle.hear(puzzle.solution) == :won
  tiles = puzzle.tiles()
  expect puzzle.solution.all(word => tiles.has(word))
}

test "there's no puzzle if her grammar has no word of a kind" {
  expect draw(Taste {}, [:boast, :title, :oath], 1) is none
}

test "a speech wins only if it's whole and has all three words" {
  puzzle =
    draw(Taste { titles: :one_each(:free) }, [:boast, :boast, :boast], 1) else panic("no puzzle")
  expect puzzle.hear(said("O dazzling elegant peerless Crow Duchess Duchess Duchess")) == :won
  expect puzzle.hear(said("O dazzling elegant peerless Crow Duchess Duchess")) == :unfinished
  expect puzzle.hear(said("O dazzling elegant peerless Duchess")) == :interrupted(4)
  expect puzzle.hear(said("O dazzling peerless Crow Duchess Duchess")) == :lacking
  expect puzzle.missing_from(said("O dazzling peerless Crow")) == [:elegant]

  boasts = "dazzling elegant peerless ".repeat(100)
  expect puzzle.hear(said("O {boasts} Crow {"Empress ".repeat(300)}")) == :won
  expect puzzle.hear(said("O {boasts} Crow {"Empress ".repeat(301)}")) == :interrupted(602)
}

test "the fox gets no tile that she has no use for" {
  puzzle = draw(Taste {}, [:boast, :title, :treasure], 1) else panic("no puzzle")
  expect puzzle.tiles()
    == said("O Crow dazzling elegant peerless Duchess Empress Princess your is than and")
      + said("voice plumage gaze sweeter darker brighter honey midnight starlight")
}
