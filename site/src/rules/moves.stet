// Everything that the fox can do to a crow's notes, short of starting over. A tab may be behind the
// times, so each move is tried on the newest notes, and may be refused.
import random
import ./dare { Trial }
import ./listening { Verdict }
import ./notebook { Notebook, Notes }
import ./posing { pose }
import ./puzzle { Puzzle }
import ./taste { Taste }
import ./words { Word }

// A call names its speech, so that it can't be taken for the next one.
pub type Move =
  | speech(List<Word>)
  | hint
  | acceptance(seed: Int)
  | call(speech: List<Word>, verdict: Verdict)
  | surrender

pub fn play(puzzle: Puzzle, taste: Taste, edit notes: Notes, move: Move) -> Bool {
  if not is_allowed(puzzle, notes, move) { return false }
  match move {
    :speech(speech) => notes.record(speech)
    :hint => notes.hints += 1
    :acceptance(seed) => {
      var rng = random.new(seed)
      notes.dare = :accepted(Trial { speeches: pose(taste, Notebook(puzzle, notes), edit rng) })
    }
    :call(_, verdict) => if notes.dare is :accepted(trial) {
      notes.dare = :accepted(Trial { ..trial, calls: trial.calls + [verdict] })
    }
    :surrender => notes.dare = :given_up
  }

  true
}

fn is_allowed(puzzle: Puzzle, notes: Notes, move: Move) -> Bool {
  match move {
    :speech(_) => not notes.dare.is_under_way()
    :hint => not is_won(puzzle, notes)
    :acceptance(_) => is_won(puzzle, notes) and notes.dare is :unanswered
    :call(speech, _) => notes.dare.next_speech() == speech
    :surrender => is_won(puzzle, notes) and not notes.dare.is_over()
  }
}

fn is_won(puzzle: Puzzle, notes: Notes) -> Bool {
  notes.speeches.any(speech => puzzle.hear(speech) is :won)
}
