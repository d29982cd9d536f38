// A grammar and three required words, and what becomes of a speech that's tried on them.
import random { Rng }
import ./deriving { derive }
import ./grammar { Grammar, Symbol, names }
import ./lemmas
import ./listening { Verdict, judge }
import ./words { Kind, Word }

const required_count = 3

// These limit only the speech that the puzzle is made from. The fox's own may be any length.
const longest_solution = 32
const most_derivations = 20_000

pub type Puzzle {
  pub readonly grammar: Grammar,
  pub readonly solution: List<Word>,
  pub readonly required: List<Word>,
}
  // Three different words are required, and all come from a speech that she accepts.
  claim @grammar.accepts(@solution)
  claim @required.size == 3 and are_drawn_from(@required, @solution)
  // The wren tells that speech, and never mumbles.
  claim not @solution.has(:mumble)

// A speech is `lacking` if it's a whole compliment, but leaves out a required word.
pub type Outcome = interrupted(at: Size) | unfinished | lacking | won

// Her answer, with the required words left out of account.
pub fn Outcome.verdict(self) -> Verdict {
  match self {
    :interrupted(at) => :interrupted(at)
    :unfinished => :unfinished
    :lacking | :won => :complete
  }
}

// Derives speeches until one has a different word of each of these kinds, and requires those words.
// Asking twice for a kind that nests makes the fox nest it too. Returns none if no speech will do.
pub fn Puzzle.draw(take grammar: Grammar, kinds: [Kind; required_count], edit rng: Rng) -> Puzzle? {
  claim if result is some(puzzle) { identical(puzzle.grammar, grammar) }
  claim if result is some(puzzle) { puzzle.required.map(word => word.kind) == kinds }

  for _ in 0..most_derivations {
    solution = derive(grammar, longest_solution, edit rng) else continue
    required = draw_words(solution, kinds, edit rng) else continue
    return Puzzle { grammar, solution, required }
  }

  none
}

fn draw_words(speech: [Word], kinds: [Kind], edit rng: Rng) -> List<Word>? {
  claim if result is some(found) { found.size == kinds.size and are_drawn_from(found, speech) }
  claim if result is some(found) { found.map(word => word.kind) == kinds }

  var drawn = List<Word>()
  for kind in kinds {
    choices = speech.filter(word => word.kind == kind and not drawn.has(word))
    if choices.is_empty() { return none }
    drawn.push(choices[rng.below(choices.size)])
  }

  drawn
}

spec fn are_drawn_from(drawn: [Word], speech: [Word]) -> Bool {
  every later in 0..drawn.size {
    speech.has(drawn[later]) and every earlier in 0..later { drawn[earlier] != drawn[later] }
  }
}

// Any speech that fits her grammar and has the required words wins, and no other does.
pub spec fn Puzzle.is_won_by(self, speech: [Word]) -> Bool {
  @grammar.accepts(speech) and every word in @required { speech.has(word) }
}

pub fn Puzzle.hear(self, speech: [Word]) -> Outcome {
  claim (result is :won) == @is_won_by(speech)
  claim (result is :won or result is :lacking) == @grammar.accepts(speech)

  // She interrupts at exactly the first word after which no acceptable ending exists.
  claim (result is :interrupted(_)) == not @grammar.can_finish(speech)
  claim if result is :interrupted(at) {
    at < speech.size
      and (every heard in 0..=at { @grammar.can_finish(speech[..heard]) })
      and not @grammar.can_finish(speech[..at + 1])
  }

  match judge(@grammar, speech) {
    :interrupted(at) => :interrupted(at)
    :unfinished => :unfinished
    :complete => if @required.all(word => speech.has(word)) { :won } else { :lacking }
  }
}

pub fn Puzzle.missing_from(self, speech: [Word]) -> List<Word> {
  claim every word: Word {
    result.has(word) == (@required.has(word) and not speech.has(word))
  }

  @required.filter(word => not speech.has(word))
}

// The words that her rules mention, which are the ones that the fox gets tiles for, beside the
// mumble.
pub fn Puzzle.tiles(self) -> List<Word> {
  claim every word: Word {
    result.has(word) == any rule in @grammar.rules { names(rule.body, word) }
  }

  Word.all.filter(word => @grammar.rules.any(rule => rule.mentions(word)))
}

// Nobody is ever given a puzzle that can't be won.
pub proof fn can_be_won(puzzle: Puzzle) { claim puzzle.hear(puzzle.solution) is :won }

// Her tiles and the mumble can spell every speech that she accepts, and so every speech that wins.
pub proof fn can_be_spelled(puzzle: Puzzle, speech: [Word]) {
  require puzzle.grammar.accepts(speech)
  claim every word in speech { word == :mumble or puzzle.tiles().has(word) }

  prove every word in speech { word == :mumble or puzzle.tiles().has(word) } by {
    if word != :mumble {
      lemmas.says_named_words(puzzle.grammar, [Symbol.phrase(:speech)], speech, word)
    }
  }
}
