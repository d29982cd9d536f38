// Facts about grammars, for the proofs in the other files. None of this is built into the page.
import ./grammar { Ending, Grammar, Phrase, Symbol, has_way_out, names, rank }
import ./words { Word }

// Two derivations can be laid end to end.
pub proof fn joins(
  grammar: Grammar,
  front: [Symbol],
  first: [Word],
  back: [Symbol],
  second: [Word],
) {
  require grammar.derives(front, first) and grammar.derives(back, second)
  claim grammar.derives(front + back, first + second)
  decreases (first.size, if front.size > 0 { rank(front[0]) } else { 0 }, front.size)

  if front.size == 0 { return }
  rest = front[1..]
  match front[0] {
    :one_of(_) => joins(grammar, rest, first[1..], back, second)
    :phrase(phrase) => {
      if grammar.rules.first_where(
        it => it.phrase == phrase and grammar.derives(it.body + rest, first)
      ) is some(rule) {
        joins(grammar, rule.body + rest, first, back, second)
      }
    }
    :maybe(phrase) => {
      if grammar.derives(rest, first) {
        joins(grammar, rest, first, back, second)
      } else {
        joins(grammar, [Symbol.phrase(phrase)] + rest, first, back, second)
      }
    }
  }
}

// Shows that these symbols can always be said, by saying them with nothing but plain rules.
pub spec fn plainest(grammar: Grammar, symbols: [Symbol]) -> [Word] {
  require every symbol in symbols { has_way_out(grammar.rules, symbol) }
  claim grammar.derives(symbols, result)

  plainest_within(grammar, symbols, Int(Phrase.speech) + 1)
}

spec fn plainest_within(grammar: Grammar, symbols: [Symbol], limit: Int) -> [Word] {
  require limit >= 0
  require every symbol in symbols { has_way_out(grammar.rules, symbol) }
  require every symbol in symbols { symbol is :maybe(_) or rank(symbol) <= limit }
  claim grammar.derives(symbols, result)
  decreases (limit, symbols.size)

  if symbols.size == 0 { return [] }
  rest = plainest_within(grammar, symbols[1..], limit)
  match symbols[0] {
    :one_of(choice) => [choice[0]] + rest
    :maybe(_) => rest
    :phrase(phrase) => {
      rule = grammar.rules.first_where(it => it.phrase == phrase and it.is_plain()) else return []
      opening = plainest_within(grammar, rule.body, Int(phrase))
      proof joins(grammar, rule.body, opening, symbols[1..], rest)
      opening + rest
    }
  }
}

// Once no ending can save a speech, more words don't help.
pub proof fn stays_hopeless(grammar: Grammar, speech: [Word], heard: Int) {
  require 0 <= heard <= speech.size and not grammar.can_finish(speech[..heard])
  claim not grammar.can_finish(speech) and not grammar.accepts(speech)

  prove every ending: Ending { not grammar.accepts(speech + ending.words) } by {
    longer = Ending { words: speech[heard..] + ending.words }
    prove not grammar.accepts(speech[..heard] + longer.words)
    prove speech[..heard] + longer.words == speech + ending.words
  }

  silence = Ending { words: [] }
  prove not grammar.accepts(speech + silence.words)
}

// Apart from mumbles, a derivation has no word that isn't named by its symbols or by a rule.
pub proof fn says_named_words(grammar: Grammar, symbols: [Symbol], speech: [Word], word: Word) {
  require grammar.derives(symbols, speech) and speech.has(word) and word != :mumble
  claim names(symbols, word) or any rule in grammar.rules { names(rule.body, word) }
  decreases (speech.size, if symbols.size > 0 { rank(symbols[0]) } else { 0 }, symbols.size)

  rest = symbols[1..]
  match symbols[0] {
    :one_of(_) => if speech[0] != word { says_named_words(grammar, rest, speech[1..], word) }
    :phrase(phrase) => {
      if grammar.rules.first_where(
        it => it.phrase == phrase and grammar.derives(it.body + rest, speech)
      ) is some(rule) {
        says_named_words(grammar, rule.body + rest, speech, word)
      }
    }
    :maybe(phrase) => {
      if grammar.derives(rest, speech) {
        says_named_words(grammar, rest, speech, word)
      } else {
        says_named_words(grammar, [Symbol.phrase(phrase)] + rest, speech, word)
      }
    }
  }
}
