// What a whole move does to the win. None of this is built into the page.
import ./moves { Move, play }
import ./notebook { Entry, Notebook, Notes }
import ./puzzle { Puzzle }
import ./score { Win, win_in }
import ./taste { Taste }
import ./words { Word }

// After the fox's turn, she's won exactly if she was won already, or he was free to make his speech
// and it wins.
pub proof fn a_turn_wins_fairly(
  puzzle: Puzzle,
  taste: Taste,
  notes: Notes,
  speech: [Word],
  par: Int,
) {
  spec was_won = any earlier in notes.speeches { puzzle.is_won_by(earlier) }
  spec is_allowed = not notes.dare.is_under_way() and speech.count(word => word == :mumble) <= 1
  claim if win_after_turn(puzzle, taste, notes, speech, par) returns win {
    (win is not none) == (was_won or (is_allowed and puzzle.is_won_by(speech)))
  }
}

// Whatever the fox does after a win, he keeps its wedges, its count and its speech.
pub proof fn a_win_stands(puzzle: Puzzle, taste: Taste, notes: Notes, move: Move, par: Int) {
  claim if wins_around(puzzle, taste, notes, move, par) returns (before, after) {
    before is none or after == before
  }
}

// A turn as the page takes it, without the storage in between.
fn win_after_turn(
  puzzle: Puzzle,
  taste: Taste,
  take notes: Notes,
  speech: [Word],
  par: Int,
) -> Win? {
  _ = play(puzzle, taste, edit notes, :speech(Entry(puzzle, speech).spoken()))
  win_in(Notebook(puzzle, notes), notes.hints, par)
}

// The win before a move, and after it.
fn wins_around(
  puzzle: Puzzle,
  taste: Taste,
  take notes: Notes,
  move: Move,
  par: Int,
) -> (Win?, Win?) {
  before = win_in(Notebook(puzzle, notes), notes.hints, par)
  _ = play(puzzle, taste, edit notes, move)
  (before, win_in(Notebook(puzzle, notes), notes.hints, par))
}
