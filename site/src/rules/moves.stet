// Everything that the fox can do to a crow's notes, short of starting over. A tab may be behind the
// times, so each move is tried on the newest notes, and may be refused. winning.stet proves what a
// move does to the win.
import random
import ./dare { Trial }
import ./listening { Verdict }
import ./notebook { Notebook, Notes }
import ./posing { pins_down, pose, repeats_no_refusal }
import ./puzzle { Puzzle }
import ./taste { Taste }
import ./words { Word }

// A call names its speech, so that it can't be taken for the next one.
pub type Move =
  | speech(List<Word>)
  | hint
  | acceptance(seed: Int)
  | call(speech: List<Word>, verdict: Verdict)
  | surrender

pub fn play(puzzle: Puzzle, taste: Taste, edit notes: Notes, move: Move) -> Bool {
  spec before = old notes
  spec was_won = any speech in before.speeches { puzzle.is_won_by(speech) }
  claim result or identical(notes, before)

  // The notebook only grows, and only by the fox's own speeches outside a dare. None has two
  // mumbles.
  claim notes.speeches.size >= before.speeches.size
    and notes.speeches[..before.speeches.size] == before.speeches
  claim if move is :speech(speech) {
    result == (not before.dare.is_under_way() and speech.count(word => word == :mumble) <= 1)
      and if result { notes.speeches.has(speech) }
  } else {
    notes.speeches == before.speeches
  }

  // The wren tells no more after a win.
  claim notes.hints == before.hints + if move is :hint and not was_won { 1 } else { 0 }

  // A dare begins just when a winner accepts it, pins her down, and repeats no refused opening.
  claim if move is :acceptance(_) { result == (was_won and before.dare is :unanswered) }
  claim if move is :acceptance(_) and result {
    notes.dare is :accepted(trial)
      and trial.calls.is_empty()
      and pins_down(trial.speeches, taste)
      and repeats_no_refusal(trial.speeches, taste.grammar())
  }

  // A call is taken only for the first speech that has none, and leaves the earlier calls alone.
  claim if move is :call(_, _) and before.dare is not :accepted(_) { not result }
  claim if move is :call(speech, verdict) and before.dare is :accepted(trial) {
    result == (trial.calls.size < 7 and trial.speeches[trial.calls.size] == speech)
      and if result {
        notes.dare is :accepted(after)
          and after.speeches == trial.speeches
          and after.calls == trial.calls + [verdict]
      }
  }

  // Nothing else changes a dare but giving it up, and nothing at all once it's over.
  claim if move is :surrender { result == (was_won and not before.dare.is_over()) }
  claim if move is :surrender and result { notes.dare is :given_up }
  claim if move is :speech(_) | :hint or before.dare.is_over() {
    identical(notes.dare, before.dare)
  }

  if not is_allowed(puzzle, notes, move) { return false }
  match move {
    :speech(speech) => notes.record(speech)
    :hint => notes.hints += 1
    :acceptance(seed) => {
      var rng = random.new(seed)
      notes.dare = :accepted(Trial { speeches: pose(taste, Notebook(puzzle, notes), edit rng) })
    }
    :call(_, verdict) => if notes.dare is :accepted(trial) {
      notes.dare = :accepted(Trial { ..trial, calls: trial.calls + [verdict] })
    }
    :surrender => notes.dare = :given_up
  }

  true
}

fn is_allowed(puzzle: Puzzle, notes: Notes, move: Move) -> Bool {
  match move {
    :speech(speech) => not notes.dare.is_under_way() and speech.count(word => word == :mumble) <= 1
    :hint => not is_won(puzzle, notes)
    :acceptance(_) => is_won(puzzle, notes) and notes.dare is :unanswered
    :call(speech, _) => notes.dare.next_speech() == speech
    :surrender => is_won(puzzle, notes) and not notes.dare.is_over()
  }
}

fn is_won(puzzle: Puzzle, notes: Notes) -> Bool {
  notes.speeches.any(speech => puzzle.hear(speech) is :won)
}
