// The state of the fox's visit to one crow, and everything that he can do there.
import widgets/dialog
import ./desk { writing_desk }
import ./game { crow_game }
import ./mood { Mood, mood_after, mood_after_dared }
import ./progress
import ./recital { speech_recital }
import ./rules/crows { Crow }
import ./rules/dare { Round }
import ./rules/notebook { Entry }
import ./rules/score { Win }
import ./rules/words { Word }
import ./word_field { word_field }
import ./wording

// `last` is the latest of the magpie's speeches that she has answered.
type Stage = composing | reciting(said: Int) | answered(Entry) | dared(last: Round?)

pub helper visit(crow: Crow) {
  // Whether the fox has gone back to the tiles since his win.
  var is_studying = false

  pub live game = crow_game(crow)
  pub live desk = writing_desk(crow.number, @game, on.edit: turn_to_draft())
  pub live field = word_field(@desk, @game.tiles)

  pub live recital = speech_recital(
    crow,
    @game,
    @desk,
    on.begin: @is_studying = value is :fox and @game.win is not none,
  )

  // A win shows until the fox studies, even if it came on another day or in another tab.
  live showing_win: Win? = if @is_studying { none } else { @game.win }

  // The notes outrank her last answer, since another tab may have moved the game on or started it
  // over.
  live shown: Stage = match @recital.phase {
    :saying(at, _) => :reciting(at)
    _ if @game.posed is not none => :dared(@game.rounds.last())
    :answered_magpie(round) if @game.rounds.last() == round => :dared(round)
    _ if @showing_win is some(win) => :answered(win.entry)
    :answered_fox(entry) if @game.win is not none or entry.outcome is not :won => :answered(entry)
    else => :composing
  }

  // The speech whose required words are ticked.
  pub live ticked: List<Word> = @showing_win?.entry.speech else @desk.speech

  pub live mood: Mood = match @shown {
    :composing => :watching
    :reciting(_) => :preening
    :answered(entry) => mood_after(entry.outcome)
    :dared(none) => :watching
    :dared(some(round)) => mood_after_dared(round.answer)
  }

  // How many words she's basking in.
  pub live praise: Int = match @shown {
    :composing => 0
    :reciting(said) => said
    :answered(entry) => if entry.outcome is :interrupted(_) { 0 } else { entry.heard() }
    :dared(none) => 0
    :dared(some(round)) => if round.answer is :interrupted(_) { 0 } else { round.speech.size }
  }

  pub live narration: Text = match @shown {
    :composing if @field.snag is some(snag) => wording.objection(snag)
    :composing => wording.prospect(@desk.speech, @desk.precedent)
    :reciting(_) => "She closes her eyes and preens…"
    :answered(entry) => wording.reaction(@game.puzzle, entry, is_studying: @is_studying)
    :dared(_) => wording.dare_so_far(@game.rounds)
  }

  // The narration takes its color from her mood, except that news of a call takes it from the call.
  pub live tone: Literal = match @shown {
    :dared(some(round)) => if round.is_right() { "right-call" } else { "wrong-call" }
    else => @mood.name
  }

  // The line and the picture stop telling of a win or an answer.
  fn turn_to_draft() {
    @is_studying = @game.win is not none
    @recital.stop()
  }

  pub action offer_to_start_over() {
    skip if running

    asked_about = copy @game.notes
    is_sure = await dialog.confirm(
      "Give back the cheese?",
      detail: "This erases your notebook, your wedges, the magpie’s dare and any feather for {crow.name}. Her rules stay the same.",
      accept: "Give it back",
      is_destructive: true,
    )

    // Another tab may have begun a new game while the question was open.
    if not is_sure or @game.notes != asked_about { return }
    progress.forget(crow.number)
    @desk.start_from([])
  }

  pub action offer_to_give_up() {
    skip if running

    is_sure = await dialog.confirm(
      "See her rules?",
      detail: "That gives up the magpie’s dare for {crow.name}. You keep your wedges.",
      accept: "Give up the dare",
      is_destructive: true,
    )

    if not is_sure { return }
    @recital.stop()
    progress.give_up_dare(crow)
  }

  // The dare may end while the question is open, or another tab may start her over.
  task withdraw_question {
    run while @game.win is none or @game.notes.dare.is_over()

    offer_to_give_up.stop()
  }

  // Begins the speech, or skips to her answer if it has already begun. If text is left in the
  // field, the line says why instead.
  pub fn speak() {
    @field.finish()
    if not @desk.typed.is_empty() {
      turn_to_draft()
    } else if not @desk.speech.is_empty() {
      @recital.begin_or_skip(:fox, @desk.speech)
    }
  }

  pub fn accept_dare() {
    @is_studying = false
    @recital.stop()
    progress.accept_dare(crow)
  }
}
