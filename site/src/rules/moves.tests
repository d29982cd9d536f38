import ./crows { Crow }
import ./score { win_in }
import ./speeches { speech_of }

fn allows(edit notes: Notes, move: Move) -> Bool {
  crow = Crow.numbered(1)
  play(crow.puzzle(), crow.taste, edit notes, move)
}

fn just_won() -> Notes { Notes { speeches: [Crow.numbered(1).puzzle().solution] } }
fn next_speech(notes: Notes) -> List<Word> { notes.dare.next_speech() else panic("no dare") }

test "there's no dare before the win, and no hint after it" {
  var notes = Notes {}
  expect not allows(edit notes, :acceptance(1)) and not allows(edit notes, :surrender)
  expect allows(edit notes, :hint) and allows(edit notes, :speech(just_won().speeches[0]))
  expect not allows(edit notes, :hint) and notes == Notes { ..just_won(), hints: 1 }
}

test "a speech with two mumbles is refused, even one that would win" {
  var notes = Notes {}
  twice = "mumble elegant peerless mumble Duchess Empress your gaze is darker than midnight"
  speech = speech_of(twice)
  expect not allows(edit notes, :speech(speech)) and notes == Notes {}
  expect allows(edit notes, :speech([Word.o] + speech[1..]))
}

test "each speech takes one call, and she hears nothing else until the dare is over" {
  var notes = just_won()
  expect allows(edit notes, :acceptance(1))
  for _ in 0..7 {
    expect not allows(edit notes, :speech([:o])) and not allows(edit notes, :acceptance(2))
    speech = next_speech(notes)
    expect allows(edit notes, :call(speech, :unfinished))
    expect not allows(edit notes, :call(speech, :complete))
  }

  expect notes.dare is :accepted(trial) and trial.calls == List.filled(7, Verdict.unfinished)
  expect notes.speeches.size == 1 and not allows(edit notes, :surrender)
  expect allows(edit notes, :speech([:o]))
}

test "a dare that's given up can't be taken again" {
  var notes = just_won()
  if each(true, false) { expect allows(edit notes, :acceptance(1)) }
  expect allows(edit notes, :surrender) and notes.dare == :given_up
  expect not allows(edit notes, :acceptance(1)) and allows(edit notes, :speech([:o]))
}

test "no run of moves changes a win" (moves: List<Move>) {
  set_time_limit(2m)
  puzzle = Crow.numbered(1).puzzle()
  var notes = just_won()
  first = win_in(Notebook(puzzle, notes), notes.hints, 1)
  for move in moves { _ = allows(edit notes, move) }
  expect first?.wedges == 3 and win_in(Notebook(puzzle, notes), notes.hints, 1) == first
}
