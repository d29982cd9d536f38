// What the fox has tried on one crow, and what he can tell from that.
import json { Json }
import ./dare { Dare }
import ./lemmas
import ./puzzle { Outcome, Puzzle }
import ./words { Word }

// The part of a notebook that's saved. Her answers aren't, since they can be worked out again.
pub data Notes { speeches: List<List<Word>> = [], hints: Size = 0, dare: Dare = :unanswered }
Notes is Json

// A speech that's repeated teaches nothing, so it isn't counted again.
pub fn Notes.record(edit self, speech: [Word]) {
  spec is_repeated = any earlier in old @speeches { earlier == speech }
  claim @speeches == if is_repeated { old @speeches } else { old @speeches + [speech] }
  claim @hints == old @hints and identical(@dare, old @dare)

  if not @speeches.any(earlier => earlier == speech) { @speeches.push(speech) }
}

pub data Entry { speech: List<Word>, outcome: Outcome }

pub fn Entry.new(puzzle: Puzzle, speech: [Word]) -> Entry {
  claim result.speech == speech and is_true_to(puzzle, result)

  outcome = puzzle.hear(speech)
  prove every heard in 0..=speech.size {
    if not puzzle.grammar.can_finish(speech[..heard]) { not puzzle.grammar.can_finish(speech) }
  } by {
    lemmas.stays_hopeless(puzzle.grammar, speech, heard)
  }

  Entry { speech, outcome }
}

// Whether the entry has the answer that the rules of the game give to its speech.
pub spec fn is_true_to(puzzle: Puzzle, entry: Entry) -> Bool {
  grammar = puzzle.grammar
  speech = entry.speech
  is_heard_out = every heard in 0..=speech.size { grammar.can_finish(speech[..heard]) }
  match entry.outcome {
    :interrupted(at) => at < speech.size
      and (every heard in 0..=at { grammar.can_finish(speech[..heard]) })
      and not grammar.can_finish(speech[..at + 1])
      and not grammar.accepts(speech)
    :unfinished => is_heard_out and not grammar.accepts(speech)
    :lacking => is_heard_out and grammar.accepts(speech) and not puzzle.is_won_by(speech)
    :won => is_heard_out and puzzle.is_won_by(speech)
  }
}

// How many words she preened for.
pub fn Entry.heard(self) -> Int {
  if @outcome is :interrupted(at) { at } else { @speech.size }
}

// The words that the fox got to say, which include the one that she interrupted.
pub fn Entry.spoken(self) -> [Word] {
  claim result == @speech[..min(@heard() + 1, @speech.size)]

  @outcome.verdict().spoken(@speech)
}

// Only the spoken words are saved. Judged afresh, they get the answer that the whole speech got.
pub proof fn spoken_gets_same_answer(puzzle: Puzzle, whole: Entry, saved: Entry) {
  require is_true_to(puzzle, whole) and is_true_to(puzzle, saved)
  require saved.speech == whole.spoken()
  claim saved.outcome == whole.outcome

  if whole.outcome is :interrupted(at) {
    prove every heard in 0..=at + 1 { saved.speech[..heard] == whole.speech[..heard] }
  }
}

pub type Notebook { pub readonly puzzle: Puzzle, pub readonly entries: List<Entry> }
  claim every entry in @entries { is_true_to(@puzzle, entry) }

pub fn Notebook.new(take puzzle: Puzzle, notes: Notes) -> Notebook {
  claim identical(result.puzzle, puzzle)
  claim result.entries.map(entry => entry.speech) == notes.speeches

  var entries = List<Entry>()
  for speech in notes.speeches { entries.push(Entry(puzzle, speech)) }
  Notebook { puzzle, entries }
}

// Whether she has preened for all of this opening, in some speech that began with it.
pub spec fn Notebook.has_heard(self, opening: [Word]) -> Bool {
  any entry in @entries {
    opening.size <= entry.speech.size
      and entry.speech[..opening.size] == opening
      and if entry.outcome is :interrupted(at) { opening.size <= at }
  }
}

// Whether she has interrupted this word, just after this opening.
pub spec fn Notebook.has_refused(self, opening: [Word], word: Word) -> Bool {
  any entry in @entries {
    entry.outcome is :interrupted(at) and entry.speech[..at] == opening and entry.speech[at] == word
  }
}

// She has preened for the first `heard` words of a speech before, and may have refused the next.
pub data Precedent { heard: Int = 0, is_refused: Bool = false }

pub fn Notebook.precedent(self, speech: [Word]) -> Precedent {
  // The marks tell the fox all that he has found out, and nothing that he hasn't.
  claim every at in 0..speech.size { (result.mark(at) is :heard) == @has_heard(speech[..at + 1]) }
  claim every at in 0..speech.size {
    (result.mark(at) is :refused) == @has_refused(speech[..at], speech[at])
  }

  // It never misleads him either.
  claim 0 <= result.heard <= speech.size
  claim result.heard == 0 or @puzzle.grammar.can_finish(speech[..result.heard])
  claim if result.is_refused {
    result.heard < speech.size and not @puzzle.grammar.can_finish(speech[..result.heard + 1])
  }

  var heard = 0
  for entry in @entries {
    shared = shared_opening(entry.speech, speech)
    if entry.outcome is :interrupted(at) and shared > at {
      return Precedent { heard: at, is_refused: true }
    }

    heard = max(heard, shared)
  }

  Precedent { heard }
}

// Whether the notebook already shows how she takes this speech.
pub fn Notebook.has_answer_to(self, speech: [Word]) -> Bool {
  @entries.any(entry => entry.speech == speech) or @precedent(speech).is_refused
}

// How many words two speeches have in common before they part.
fn shared_opening(one: [Word], other: [Word]) -> Int {
  claim 0 <= result <= min(one.size, other.size) and one[..result] == other[..result]
  claim result == min(one.size, other.size) or one[result] != other[result]

  var count = 0
  while count < min(one.size, other.size) and one[count] == other[count] { count += 1 }
  count
}

// A word is `wasted` if it comes after one that she refuses.
pub type Mark = untried | heard | refused | wasted

pub fn Precedent.mark(self, at: Int) -> Mark {
  claim (result is :heard) == (at < @heard)
  claim (result is :refused) == (@is_refused and at == @heard)
  claim (result is :wasted) == (@is_refused and at > @heard)

  if at < @heard { return :heard }
  if not @is_refused { return :untried }
  if at == @heard { :refused } else { :wasted }
}

// The words that she has already interrupted just after this opening.
pub fn Notebook.refused_after(self, opening: [Word]) -> List<Word> {
  claim every word: Word { result.has(word) == @has_refused(opening, word) }

  // A tile is never struck out where it could lead to a compliment.
  claim every word in result { not @puzzle.grammar.can_finish(opening + [word]) }

  @entries
    .filter(
      entry => entry.outcome == :interrupted(opening.size)
        and entry.speech[..opening.size] == opening
    )
    .map(entry => entry.speech[opening.size])
}
