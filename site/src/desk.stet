// What the fox has in front of him: the draft's tiles, and the text in the field. Each edit of
// either is saved, and raises `on.edit`.
import ./game { crow_game }
import ./progress { SavedDraft }
import ./rules/crows { CrowNumber }
import ./rules/draft { Draft }
import ./rules/notebook { Precedent }
import ./rules/typing { Taken }
import ./rules/words { Word }

pub helper writing_desk(number: CrowNumber, game: crow_game, on.edit) {
  // What's saved is read only on arrival, so that another tab can't change it under the fox.
  pub var draft = Draft(progress.draft_for(number).words)
  pub var typed = progress.draft_for(number).typed

  pub live speech: List<Word> = @draft.words()

  // What the notebook knows of the speech, and of the word that could go at the caret.
  pub live precedent: Precedent = game.notebook.precedent(@speech)
  pub live refused_at_caret: List<Word> = game.notebook.refused_after(@draft.opening())

  pub fn revise(change: fn(edit Draft)) {
    change(edit @draft)
    note_edit()
  }

  pub fn set_typed(text: Str) {
    @typed = text
    note_edit()
  }

  pub fn take_in(taken: Taken) {
    for word in taken.words { @draft.add(word) }
    @typed = taken.rest
    note_edit()
  }

  pub fn start_from(words: [Word]) {
    @draft = Draft(words)
    @typed = ""
    note_edit()
  }

  // It's the crow who picks out the tile that she refused, so this isn't an edit.
  pub fn pick_out(at: Int) { @draft.select(at) }

  fn note_edit() {
    on.edit()
    progress.save_draft(number, SavedDraft { words: @speech, typed: @typed })
  }
}
