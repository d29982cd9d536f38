// A context-free grammar, and the definition of what it accepts. The other rules' claims are all
// stated in terms of `accepts` and `can_finish`.
import ./words { Word }

// The parts of a speech, from the smallest to the largest.
pub type Phrase =
  | titles
  | honors
  | greeting
  | comparison
  | build_up
  | couplet
  | comparisons
  | encore
  | admiration
  | aside
  | remark
  | vow
  | speech

// No rule asks for a mumble, so no speech that's derived has one.
pub type Choice = List<Word> where it.size > 0 and not it.has(:mumble)

// Being vain, she takes a mumble for whichever of these words suits her.
pub fn fits(word: Word, choice: [Word]) -> Bool { word == :mumble or choice.has(word) }

pub type Symbol = one_of(Choice) | phrase(Phrase) | maybe(Phrase)

// One way to say a phrase. It starts with a word or a smaller phrase, so there's no left recursion,
// but after that it may hold any phrase, including itself.
pub data Rule { phrase: Phrase, body: List<Symbol> }
  where body.size > 0 and rank(body[0]) <= Int(phrase)

pub fn rank(symbol: Symbol) -> Int {
  match symbol {
    :one_of(_) => 0
    :phrase(phrase) => Int(phrase) + 1
    :maybe(_) => Int(Phrase.speech) + 2
  }
}

// A plain rule insists on nothing but words and smaller phrases, so it's a way out of any nesting.
pub fn Rule.is_plain(self) -> Bool {
  @body.all(symbol => symbol is :maybe(_) or rank(symbol) <= Int(@phrase))
}

pub fn Rule.mentions(self, word: Word) -> Bool {
  @body.any(symbol => symbol is :one_of(choice) and choice.has(word))
}

pub fn has_way_out(rules: [Rule], symbol: Symbol) -> Bool {
  match symbol {
    :one_of(_) => true
    :phrase(phrase) | :maybe(phrase) => rules.any(rule => rule.phrase == phrase and rule.is_plain())
  }
}

// A Grammar has no dead ends: any phrase that can be begun can be finished.
pub type Grammar { pub readonly rules: List<Rule> }
  claim has_way_out(@rules, :phrase(:speech))
  claim every rule in @rules {
    every symbol in rule.body { has_way_out(@rules, symbol) }
  }

// Returns none if some phrase has no plain rule.
pub fn Grammar.of(take rules: List<Rule>) -> Grammar? {
  claim if result is some(grammar) { identical(grammar.rules, rules) }

  if not has_way_out(rules, :phrase(:speech)) { return none }
  if not rules.all(rule => rule.body.all(symbol => has_way_out(rules, symbol))) { return none }
  Grammar { rules }
}

// Whether one of these symbols names the word itself, and not through a phrase.
pub spec fn names(symbols: [Symbol], word: Word) -> Bool {
  any symbol in symbols { symbol is :one_of(choice) and choice.has(word) }
}

// Whether the rules can rewrite these symbols into exactly these words, where a mumble is any one.
pub spec fn Grammar.derives(self, symbols: [Symbol], speech: [Word]) -> Bool {
  decreases (speech.size, if symbols.size > 0 { rank(symbols[0]) } else { 0 }, symbols.size)

  if symbols.size == 0 { return speech.size == 0 }
  rest = symbols[1..]
  match symbols[0] {
    :one_of(choice) => speech.size > 0 and fits(speech[0], choice) and @derives(rest, speech[1..])
    :phrase(phrase) => any rule in @rules {
      rule.phrase == phrase and @derives(rule.body + rest, speech)
    }
    :maybe(phrase) => @derives(rest, speech) or @derives([Symbol.phrase(phrase)] + rest, speech)
  }
}

pub spec fn Grammar.accepts(self, speech: [Word]) -> Bool {
  @derives([Symbol.phrase(:speech)], speech)
}

// Any words at all, with no limit on how many.
pub spec data Ending { words: [Word] }

// Whether an acceptable ending exists. The ending may be empty.
pub spec fn Grammar.can_finish(self, opening: [Word]) -> Bool {
  any ending: Ending { @accepts(opening + ending.words) }
}
