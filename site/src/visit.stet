// The state of the fox's visit to one crow, and everything that he can do there.
import ./mood { Mood, mood_after }
import ./progress
import ./rules/crows { Crow }
import ./rules/draft { Draft }
import ./rules/notebook { Entry, Mark, Notebook }
import ./rules/words { Word }
import ./wording

pub helper visit(crow: Crow) {
  pub live puzzle = crow.puzzle()
  pub live tiles: List<Word> = @puzzle.tiles()
  pub live notebook = Notebook(@puzzle, progress.notes_on(crow.number))

  pub var draft = Draft()
  pub live speech: List<Word> = @draft.words()
  live precedent = @notebook.precedent(@speech)

  // The speech that was just made. It's forgotten as soon as the draft is touched.
  pub var latest: Entry? = none

  pub live mood: Mood = if @latest is some(entry) { mood_after(entry.outcome) } else { :watching }

  pub live narration: Text = if @latest is some(entry) {
    wording.reaction(@puzzle, entry)
  } else {
    wording.prospect(@speech, @precedent)
  }

  pub fn mark(at: Int) -> Mark { @precedent.mark(at) }

  pub fn revise(change: fn(edit Draft)) {
    @latest = none
    change(edit @draft)
  }

  pub fn start_from(words: [Word]) { revise(it => it = Draft(words)) }

  pub fn speak() {
    if @speech.is_empty() { return }
    entry = Entry(@puzzle, @speech)
    progress.record_speech(crow.number, entry.spoken())
    if entry.outcome is :interrupted(at) { @draft.select(at) }
    @latest = entry
  }
}
