// Makes up speeches by running a grammar forward.
import random { Rng }
import ./grammar { Ending, Grammar, Phrase, Rule, Symbol }
import ./words { Word }

// Rewrites the leftmost symbol at random until only words are left. Returns none if that would take
// more than `most_words`.
pub fn derive(grammar: Grammar, most_words: Int, edit rng: Rng) -> List<Word>? {
  claim if result is some(derived) { grammar.accepts(derived) and not derived.has(:mumble) }

  var speech = List<Word>(), owed: List<Symbol> = [:phrase(:speech)]
  while not owed.is_empty() {
    // This is why the speech is acceptable once nothing more is owed.
    invariant leads_to_speech(grammar, speech, owed)

    rest = owed[1..]
    match owed[0] {
      :one_of(choice) => {
        if speech.size >= most_words { return none }
        word = choice[rng.below(choice.size)]
        proof says_word(grammar, speech, owed, word)
        speech.push(word)
        owed = copy rest
      }
      :phrase(phrase) => owed = pick_rule(grammar, phrase, edit rng).body + rest
      :maybe(phrase) => owed = if rng.below(3) == 0 {
        copy rest
      } else {
        [Symbol.phrase(phrase)] + rest
      }
    }
  }

  speech
}

// Plain rules are favored, since otherwise most speeches would nest without end.
fn pick_rule(grammar: Grammar, phrase: Phrase, edit rng: Rng) -> Rule {
  claim result.phrase == phrase and grammar.rules.has(result)

  may_nest = rng.below(4) > 0
  choices = grammar.rules.filter(rule => rule.phrase == phrase and (may_nest or rule.is_plain()))
  choices[rng.below(choices.size)]
}

// However the symbols that are owed get said, the whole speech will be acceptable.
spec fn leads_to_speech(grammar: Grammar, opening: [Word], owed: [Symbol]) -> Bool {
  every ending: Ending {
    if grammar.derives(owed, ending.words) { grammar.accepts(opening + ending.words) }
  }
}

proof fn says_word(grammar: Grammar, opening: [Word], owed: [Symbol], word: Word) {
  require leads_to_speech(grammar, opening, owed)
  require owed.size > 0 and owed[0] is :one_of(choice) and choice.has(word)
  claim leads_to_speech(grammar, opening + [word], owed[1..])

  prove every ending: Ending {
    if grammar.derives(owed[1..], ending.words) { grammar.accepts(opening + [word] + ending.words) }
  } by {
    longer = Ending { words: [word] + ending.words }
    prove grammar.derives(owed, longer.words)
    prove opening + longer.words == opening + [word] + ending.words
  }
}
