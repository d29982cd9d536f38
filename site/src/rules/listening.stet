// How a crow listens. She keeps every way in which the speech might still go on, and each word
// strikes out those that it doesn't fit. She interrupts when none is left.
import json { Json }
import ./grammar { Ending, Grammar, Symbol, fits, has_way_out, rank }
import ./lemmas
import ./words { Word }

// `at` is the position of the word that she interrupts, counting from 0.
pub type Verdict = interrupted(at: Size) | unfinished | complete
Verdict is Json

// The words of a speech that get said, which include the one that she interrupts.
pub fn Verdict.spoken(self, speech: [Word]) -> [Word] {
  if self is :interrupted(at) { speech[..at + 1] } else { speech }
}

// One way in which a speech might go on, as the symbols that are still owed.
type Hope = List<Symbol>

pub fn judge(grammar: Grammar, speech: [Word]) -> Verdict {
  claim terminates
  claim (result is :complete) == grammar.accepts(speech)

  // She interrupts at exactly the first word after which no acceptable ending exists.
  claim if result is :interrupted(at) {
    at < speech.size
      and (every heard in 0..=at { grammar.can_finish(speech[..heard]) })
      and not grammar.can_finish(speech[..at + 1])
  }

  // She never cuts off a speech that could have been saved, and never sits through a hopeless one.
  claim (result is :interrupted(_)) == not grammar.can_finish(speech)

  var hopes: List<Hope> = [[:phrase(:speech)]]
  for at, word in speech {
    // Her hopes are exactly the ways to finish what has been said.
    invariant hopes.size > 0 and are_hopes_after(grammar, hopes, speech[..at])

    // She had no cause to interrupt any sooner.
    invariant every heard in 0..at { grammar.can_finish(speech[..heard]) }

    proof hope_means_ending(grammar, hopes, speech[..at])
    next = hopes_after(grammar, hopes, word)
    proof one_more_word(grammar, hopes, next, speech[..at], word)
    prove speech[..at] + [word] == speech[..at + 1]
    if next.is_empty() {
      proof lemmas.stays_hopeless(grammar, speech, at + 1)
      return :interrupted(at)
    }

    hopes = next
  }

  proof hope_means_ending(grammar, hopes, speech)
  if hopes.any(hope => is_met(grammar, hope)) { :complete } else { :unfinished }
}

// The hopes that are left once this word has been said.
fn hopes_after(grammar: Grammar, hopes: [Hope], word: Word) -> List<Hope> {
  proved require have_ways_out(grammar, hopes)
  claim have_ways_out(grammar, result)
  claim every ending: Ending {
    fulfills(grammar, result, ending.words) == fulfills(grammar, hopes, [word] + ending.words)
  }

  var next = List<Hope>()
  for hope in hopes { next += advance(grammar, hope, word) }

  next
}

// What may be left of one hope once this word has been said.
fn advance(grammar: Grammar, hope: [Symbol], word: Word) -> List<Hope> {
  proved require every symbol in hope { has_way_out(grammar.rules, symbol) }
  claim terminates
  claim have_ways_out(grammar, result)
  claim every ending: Ending {
    fulfills(grammar, result, ending.words) == grammar.derives(hope, [word] + ending.words)
  }

  decreases (if hope.size > 0 { rank(hope[0]) } else { 0 }, hope.size)

  if hope.is_empty() { return [] }
  rest = hope[1..]
  match hope[0] {
    :one_of(choice) => if fits(word, choice) { [rest] } else { [] }
    :maybe(phrase) => {
      insisted: Hope = [Symbol.phrase(phrase)] + rest
      advance(grammar, rest, word) + advance(grammar, insisted, word)
    }
    :phrase(phrase) => {
      var next = List<Hope>()
      for at, rule in grammar.rules {
        invariant every ending: Ending {
          fulfills(grammar, next, ending.words) == any tried in grammar.rules[..at] {
            tried.phrase == phrase and grammar.derives(tried.body + rest, [word] + ending.words)
          }
        }

        if rule.phrase == phrase { next += advance(grammar, rule.body + rest, word) }
      }

      next
    }
  }
}

// Whether the speech could stop here.
fn is_met(grammar: Grammar, hope: [Symbol]) -> Bool {
  claim result == grammar.derives(hope, [])

  hope.is_empty() or (hope[0] is :maybe(_) and is_met(grammar, hope[1..]))
}

spec fn fulfills(grammar: Grammar, hopes: [Hope], ending: [Word]) -> Bool {
  any hope in hopes { grammar.derives(hope, ending) }
}

spec fn have_ways_out(grammar: Grammar, hopes: [Hope]) -> Bool {
  every hope in hopes {
    every symbol in hope { has_way_out(grammar.rules, symbol) }
  }
}

// The endings that fulfill these hopes are exactly those that make the opening acceptable.
spec fn are_hopes_after(grammar: Grammar, hopes: [Hope], opening: [Word]) -> Bool {
  have_ways_out(grammar, hopes) and every ending: Ending {
    fulfills(grammar, hopes, ending.words) == grammar.accepts(opening + ending.words)
  }
}

proof fn one_more_word(grammar: Grammar, hopes: [Hope], next: [Hope], opening: [Word], word: Word) {
  require are_hopes_after(grammar, hopes, opening) and have_ways_out(grammar, next)
  require every ending: Ending {
    fulfills(grammar, next, ending.words) == fulfills(grammar, hopes, [word] + ending.words)
  }

  claim are_hopes_after(grammar, next, opening + [word])
}

proof fn hope_means_ending(grammar: Grammar, hopes: [Hope], opening: [Word]) {
  require are_hopes_after(grammar, hopes, opening)
  claim grammar.can_finish(opening) == (hopes.size > 0)
  claim grammar.accepts(opening) == fulfills(grammar, hopes, [])

  silence = Ending { words: [] }
  prove fulfills(grammar, hopes, silence.words) == grammar.accepts(opening + silence.words)
  if hopes.size > 0 {
    ending = Ending { words: lemmas.plainest(grammar, hopes[0]) }
    prove fulfills(grammar, hopes, ending.words)
    prove grammar.accepts(opening + ending.words)
  }
}
