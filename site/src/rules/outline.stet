// The structure of an accepted speech, for drawing. Nothing here affects who wins.
import ./grammar { Grammar, Phrase, Rule, Symbol, fits }
import ./words { Kind, Word }

// Both of these give positions in the speech. A tie joins a word to one that answers it.
pub data Tie { opener: Int, closer: Int }
pub data Span { phrase: Phrase, first: Int, last: Int }

pub data Outline { ties: List<Tie> = [], spans: List<Span> = [] }

// Reading goes a few calls deeper for each word, and a browser's stack runs out at about 1,000.
pub const longest_outlined = 250

// Returns none unless the grammar accepts the speech.
pub fn outline_of(grammar: Grammar, speech: [Word]) -> Outline? {
  proved require speech.size <= longest_outlined

  readings = read_phrase(grammar, :speech, speech, 0)
  readings.first_where(reading => reading.end == speech.size)?.outline
}

// One way to read the words up to `end`. `own_words` has those that the current rule names itself,
// and doesn't leave to a phrase inside it.
data Reading { end: Int, own_words: List<Role> = [], outline: Outline = Outline {} }

// A word's position, and the kind that its rule wants there, which a mumble doesn't show.
data Role { at: Int, kind: Kind }

fn read_phrase(grammar: Grammar, phrase: Phrase, speech: [Word], start: Int) -> List<Reading> {
  grammar.rules
    .filter(rule => rule.phrase == phrase)
    .flat_map(rule => read_rule(grammar, rule, speech, start))
}

fn read_rule(grammar: Grammar, rule: Rule, speech: [Word], start: Int) -> List<Reading> {
  var readings: List<Reading> = [Reading { end: start }]
  for symbol in rule.body {
    readings = readings.flat_map(reading => read_on(grammar, symbol, speech, reading))
  }

  for edit reading in readings {
    // A mumble is tied to nothing, since a tie could give away which word it stands for.
    reading.outline.ties += ties_among(reading.own_words)
      .filter(tie => speech[tie.opener] != :mumble and speech[tie.closer] != :mumble)
    reading.outline.spans.push(Span { phrase: rule.phrase, first: start, last: reading.end - 1 })
  }

  readings
}

// Every way to carry a reading past one more symbol.
fn read_on(grammar: Grammar, symbol: Symbol, speech: [Word], so_far: Reading) -> List<Reading> {
  at = so_far.end
  match symbol {
    :one_of(choice) => {
      if at == speech.size or not fits(speech[at], choice) { return [] }
      var next = copy so_far
      next.end += 1
      next.own_words.push(Role { at, kind: choice[0].kind })
      [next]
    }
    :maybe(phrase) => [copy so_far] + read_on(grammar, :phrase(phrase), speech, so_far)
    :phrase(phrase) => read_phrase(grammar, phrase, speech, at).map(inner => so_far.then(inner))
  }
}

fn Reading.then(self, inner: Reading) -> Reading {
  ties = @outline.ties + inner.outline.ties
  spans = @outline.spans + inner.outline.spans
  Reading { ..self, end: inner.end, outline: Outline { ties, spans } }
}

fn ties_among(roles: [Role]) -> List<Tie> {
  var ties = List<Tie>()
  for place, opener in roles {
    // A word that answers another opens nothing itself, even if it's the same word, as "far" is.
    if ties.any(tie => tie.closer == opener.at) { continue }
    for closer in roles[place + 1..] {
      if answer_to(opener.kind) == closer.kind {
        ties.push(Tie { opener: opener.at, closer: closer.at })
      }
    }
  }

  ties
}

table answer_to(kind: Kind) -> Kind? {
  :boast      => :title
  :comparison => :treasure
  :admirer    => :passion
  :oath       => :seal
  :stress     => :stress
  else        => none
}
