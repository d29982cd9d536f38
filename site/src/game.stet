// How the game against one crow stands. All of it follows from her number and what's saved.
import ./progress
import ./rules/crows { Crow }
import ./rules/dare { Round }
import ./rules/notebook { Notebook, Notes }
import ./rules/score { Win, par_for, win_in }
import ./rules/words { Word }

pub helper crow_game(crow: Crow) {
  pub live puzzle = crow.puzzle()

  // The mumble comes last, so that any other word is suggested first.
  pub live tiles: List<Word> = @puzzle.tiles() + [Word.mumble]

  pub live notes: Notes = progress.notes_on(crow.number)
  pub live notebook = Notebook(@puzzle, @notes)
  pub live win: Win? = win_in(@notebook, @notes.hints, par_for(crow.taste))

  // The magpie's speech that's to be called, while her dare is under way.
  pub live posed: List<Word>? = @notes.dare.next_speech()
  pub live rounds: List<Round> = @notes.dare.rounds(@puzzle)
}
