// The fox's visit to one crow: its parts, and the steps that take more than one of them.
import ./confirmations { confirmations }
import ./desk { writing_desk }
import ./game { crow_game }
import ./progress
import ./recital { Speaker, speech_recital }
import ./rules/crows { Crow }
import ./spotlight { spotlight }
import ./word_field { word_field }

pub helper visit(crow: Crow) {
  pub live game = crow_game(crow)
  pub live desk = writing_desk(crow.number, @game, on.edit: turn_to_draft())
  pub live field = word_field(@desk, @game.tiles)
  pub live recital = speech_recital(crow, @game, @desk, on.begin: turn_to(value))
  pub live shown = spotlight(@game, @desk, @field, @recital)
  pub live questions = confirmations(crow, @game, @desk, @recital)

  // Begins the speech, or skips to her answer if it has already begun. If text is left in the
  // field, the line says why instead.
  pub fn speak() {
    @field.finish()
    if not @desk.typed.is_empty() {
      turn_to_draft()
    } else if not @desk.speech.is_empty() {
      @recital.begin_or_skip(:fox, @desk.speech)
    }
  }

  pub fn accept_dare() {
    @shown.turn_to_magpie()
    @recital.stop()
    progress.accept_dare(crow)
  }

  // Any recital ends, and the line and the picture stop telling of a win or an answer.
  fn turn_to_draft() {
    @shown.turn_to_fox()
    @recital.stop()
  }

  fn turn_to(speaker: Speaker) {
    match speaker {
      :fox => @shown.turn_to_fox()
      :magpie(_) => @shown.turn_to_magpie()
    }
  }
}
