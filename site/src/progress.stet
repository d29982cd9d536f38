// What's kept in the browser between visits.
import json { Json }
import storage
import widgets/toasts
import ./rules/crows { Crow, CrowNumber }
import ./rules/listening { Verdict }
import ./rules/moves
import ./rules/notebook { Notebook, Notes }
import ./rules/score { Win, par_for, win_in }
import ./rules/words { Word }

data Progress { notes: Map<Int, Notes> = Map() }
Progress is Json

// Only `:unsent` outlasts a killed browser. The first version used `:local`, and what it left there
// stands in until the next save.
live saved_by_first_version = storage.slot("flatter-a-crow", Progress {})
live saved = storage.slot("flatter-a-crow", @saved_by_first_version.value, area: :unsent)

live is_unreadable =
  @saved.is_unreadable or (@saved.found is none and @saved_by_first_version.is_unreadable)

task watch_for_unreadable_save {
  run while @is_unreadable

  say_save_is_unreadable()
}

fn say_save_is_unreadable() {
  toasts.show(
    "Your saved games couldn’t be read. Their text has been kept in this browser.",
    kind: :warning,
    duration: 0s,
  )
}

// Saving sets aside any text that can't be read. A tab that was frozen may not have heard of that
// text yet, and the task would never see it, so this looks first.
// It passes on whether the change was made.
fn save(change: pure fn(edit Progress) -> Bool) -> Bool {
  has_said_so = @is_unreadable
  @saved.read_again()
  if @is_unreadable and not has_said_so { say_save_is_unreadable() }
  @saved.change(change)
}

// A speech or a call is saved as the words begin, so that it counts even if the page is closed
// halfway. Until they're over, this tab is given her earlier notes, which don't give away the end.
data Listener { number: CrowNumber, notes: Notes }

var listener: Listener? = none

fn shown_notes(number: CrowNumber) -> Notes? {
  if @listener is some(her) and her.number == number { return her.notes }
  @saved.value.notes.get(number)
}

pub fn start_listening(number: CrowNumber) {
  @listener = Listener { number, notes: notes_on(number) }
}

pub fn stop_listening() { @listener = none }

pub fn notes_on(number: CrowNumber) -> Notes { shown_notes(number) else Notes {} }

pub fn win_over(crow: Crow) -> Win? {
  notes = try shown_notes(crow.number)
  win_in(Notebook(crow.puzzle(), notes), notes.hints, par_for(crow.taste))
}

pub fn has_feather(crow: Crow) -> Bool {
  notes = shown_notes(crow.number) else return false
  notes.dare.earns_feather(crow.puzzle(), notes.hints)
}

// Returns false if the newest notes don't allow the move.
fn make_move(crow: Crow, move: moves.Move) -> Bool {
  puzzle = crow.puzzle()
  save(
    it => moves.play(puzzle, crow.taste, edit it.notes.get_or_insert(crow.number, Notes {}), move)
  )
}

pub fn record_speech(crow: Crow, speech: [Word]) -> Bool { make_move(crow, :speech(speech)) }
pub fn record_hint(crow: Crow) { _ = make_move(crow, :hint) }

pub fn accept_dare(crow: Crow) { _ = make_move(crow, :acceptance(Random.below(1 << 32))) }

pub fn record_call(crow: Crow, speech: [Word], call: Verdict) -> Bool {
  make_move(crow, :call(speech, call))
}

pub fn give_up_dare(crow: Crow) { _ = make_move(crow, :surrender) }

pub fn forget(number: CrowNumber) { _ = save(it => it.notes.swap_remove(number) is not none) }

// The tiles and the letters that the fox last had in front of him.
pub data SavedDraft { words: List<Word> = [], typed: Text = "" }
SavedDraft is Json

// Drafts are saved at every key press, so they have a slot of their own, in the cheaper area.
live drafts = storage.slot("flatter-a-crow-drafts", Map<Int, SavedDraft>(), shows_notice: false)

pub fn draft_for(number: CrowNumber) -> SavedDraft { @drafts.value.get(number) else SavedDraft {} }

pub fn save_draft(number: CrowNumber, draft: SavedDraft) {
  @drafts.change(it => it[number] = draft)
}
