// What a mumble comes to, stated against a crow who knows nothing of mumbles. None of this is built
// into the page.
import ./grammar { Ending, Grammar, Symbol, rank }
import ./puzzle { Puzzle, can_be_spelled }
import ./words { Word }

// Whether the rules can rewrite these symbols into these very words. Unlike `derives`, it gives a
// mumble no special meaning. Keep the two apart, since this is the check on that one.
spec fn spells(grammar: Grammar, symbols: [Symbol], speech: [Word]) -> Bool {
  decreases (speech.size, if symbols.size > 0 { rank(symbols[0]) } else { 0 }, symbols.size)

  if symbols.size == 0 { return speech.size == 0 }
  rest = symbols[1..]
  match symbols[0] {
    :one_of(choice) =>
      speech.size > 0 and choice.has(speech[0]) and spells(grammar, rest, speech[1..])
    :phrase(phrase) => any rule in grammar.rules {
      rule.phrase == phrase and spells(grammar, rule.body + rest, speech)
    }
    :maybe(phrase) =>
      spells(grammar, rest, speech) or spells(grammar, [Symbol.phrase(phrase)] + rest, speech)
  }
}

spec fn is_compliment(grammar: Grammar, speech: [Word]) -> Bool {
  spells(grammar, [Symbol.phrase(:speech)], speech)
}

// Whether two speeches are the same, word for word, except where the first has a mumble.
spec fn sounds_like(said: [Word], meant: [Word]) -> Bool {
  said.size == meant.size
    and every at in 0..said.size { said[at] == :mumble or said[at] == meant[at] }
}

// She takes a mumble for any one of her tiles that suits her, and never for more words or fewer.
pub proof fn a_mumble_is_one_tile(puzzle: Puzzle, said: [Word]) {
  spec grammar = puzzle.grammar
  claim grammar.accepts(said) == any meant: Ending {
    sounds_like(said, meant.words)
      and is_compliment(grammar, meant.words)
      and every word in meant.words { puzzle.tiles().has(word) }
  }

  speech = [Symbol.phrase(:speech)]
  prove every meant: Ending {
    if sounds_like(said, meant.words) and is_compliment(grammar, meant.words) {
      grammar.accepts(said)
    }
  } by {
    is_taken_for(grammar, speech, said, meant.words)
  }

  if grammar.accepts(said) {
    meant = Ending { words: meaning(grammar, speech, said) }
    can_be_spelled(puzzle, meant.words)
  }
}

// If she listens on, the speech can be finished without another mumble.
pub proof fn no_ending_needs_a_mumble(grammar: Grammar, said: [Word]) {
  claim grammar.can_finish(said) == any ending: Ending {
    not ending.words.has(:mumble) and grammar.accepts(said + ending.words)
  }

  prove every ending: Ending {
    if grammar.accepts(said + ending.words) {
      any clear: Ending {
        not clear.words.has(:mumble) and grammar.accepts(said + clear.words)
      }
    }
  } by {
    speech = [Symbol.phrase(:speech)]
    meant = meaning(grammar, speech, said + ending.words)
    clear = Ending { words: meant[said.size..] }
    is_taken_for(grammar, speech, said + clear.words, meant)
  }
}

// A speech without a mumble is judged by its very words, and by endings that have no mumble either.
// Her answer depends only on these two.
pub proof fn a_clear_speech_is_taken_literally(grammar: Grammar, said: [Word]) {
  require not said.has(:mumble)
  claim grammar.accepts(said) == is_compliment(grammar, said)
  claim grammar.can_finish(said)
    == any ending: Ending { is_compliment(grammar, said + ending.words) }

  agree_on_clear_words(grammar, said)
  no_ending_needs_a_mumble(grammar, said)

  prove every ending: Ending {
    if is_compliment(grammar, said + ending.words) { grammar.accepts(said + ending.words) }
  } by {
    is_taken_for(grammar, [Symbol.phrase(:speech)], said + ending.words, said + ending.words)
  }
}

// The fox can't win without saying each of her three words himself.
pub proof fn a_mumble_is_none_of_the_three(puzzle: Puzzle, said: [Word]) {
  claim if puzzle.hear(said) is :won {
    every word in puzzle.required { said.filter(it => it != :mumble).has(word) }
  }
}

proof fn agree_on_clear_words(grammar: Grammar, said: [Word]) {
  require not said.has(:mumble)
  claim grammar.accepts(said) == is_compliment(grammar, said)

  speech = [Symbol.phrase(:speech)]
  if is_compliment(grammar, said) { is_taken_for(grammar, speech, said, said) }
  if grammar.accepts(said) { prove meaning(grammar, speech, said) == said }
}

proof fn is_taken_for(grammar: Grammar, symbols: [Symbol], said: [Word], meant: [Word]) {
  require sounds_like(said, meant) and spells(grammar, symbols, meant)
  claim grammar.derives(symbols, said)
  decreases (said.size, if symbols.size > 0 { rank(symbols[0]) } else { 0 }, symbols.size)

  if symbols.size == 0 { return }
  rest = symbols[1..]
  match symbols[0] {
    :one_of(_) => is_taken_for(grammar, rest, said[1..], meant[1..])
    :phrase(phrase) => {
      if grammar.rules.first_where(
        it => it.phrase == phrase and spells(grammar, it.body + rest, meant)
      ) is some(rule) {
        is_taken_for(grammar, rule.body + rest, said, meant)
      }
    }
    :maybe(phrase) => {
      if spells(grammar, rest, meant) {
        is_taken_for(grammar, rest, said, meant)
      } else {
        is_taken_for(grammar, [Symbol.phrase(phrase)] + rest, said, meant)
      }
    }
  }
}

// The words that she may have thought she heard.
spec fn meaning(grammar: Grammar, symbols: [Symbol], said: [Word]) -> [Word] {
  require grammar.derives(symbols, said)
  claim sounds_like(said, result) and not result.has(:mumble)
  claim spells(grammar, symbols, result)
  decreases (said.size, if symbols.size > 0 { rank(symbols[0]) } else { 0 }, symbols.size)

  if symbols.size == 0 { return [] }
  rest = symbols[1..]
  match symbols[0] {
    :one_of(choice) =>
      [if said[0] == :mumble { choice[0] } else { said[0] }] + meaning(grammar, rest, said[1..])
    :phrase(phrase) => {
      rule = grammar.rules.first_where(
        it => it.phrase == phrase and grammar.derives(it.body + rest, said)
      ) else return []
      meaning(grammar, rule.body + rest, said)
    }
    :maybe(phrase) => if grammar.derives(rest, said) {
      meaning(grammar, rest, said)
    } else {
      meaning(grammar, [Symbol.phrase(phrase)] + rest, said)
    }
  }
}
