// What the picture and the line under it tell of.
import ./desk { writing_desk }
import ./game { crow_game }
import ./mood { Mood, mood_after, mood_after_dared }
import ./recital { speech_recital }
import ./rules/dare { Round }
import ./rules/notebook { Entry }
import ./rules/words { Word }
import ./word_field { word_field }
import ./wording

type Subject =
  | draft
  | recital(words_heard: Int)
  // Her answer to the fox's latest speech.
  | answer(Entry)
  // The speech that made her drop the cheese.
  | first_win(Entry)
  // `last` is the latest of the magpie's speeches that she has answered.
  | dare(last: Round?)

pub helper spotlight(
  game: crow_game,
  desk: writing_desk,
  field: word_field,
  recital: speech_recital,
) {
  // Whether the fox has gone back to the tiles since his win. Until then the win shows, even if it
  // came on another day or in another tab.
  var is_studying = false

  // The first row that applies decides. Her last answer shows only while the notes still agree with
  // it, since another tab may have moved the game on or started it over.
  live subject: Subject = match recital.phase {
    :saying(at, _) => :recital(at)
    _ if game.posed is not none => :dare(game.rounds.last())
    :answered_magpie(round) if game.rounds.last() == round => :dare(round)
    _ if game.win is some(win) and not @is_studying => :first_win(win.entry)
    :answered_fox(entry) if game.win is not none or entry.outcome is not :won => :answer(entry)
    else => :draft
  }

  pub live narration: Text = match @subject {
    :draft if field.snag is some(snag) => wording.objection(snag)
    :draft => wording.prospect(desk.speech, desk.precedent)
    :recital(_) => "She closes her eyes and preens…"
    :answer(entry) => wording.reaction(game.puzzle, entry, is_first_win: false)
    :first_win(entry) => wording.reaction(game.puzzle, entry, is_first_win: true)
    :dare(_) => wording.dare_so_far(game.rounds)
  }

  // The narration takes its color from her mood, except that news of a call takes it from the call.
  pub live tone: Literal = match @subject {
    :dare(some(round)) => if round.is_right() { "right-call" } else { "wrong-call" }
    else => @mood.name
  }

  pub live mood: Mood = match @subject {
    :draft | :dare(none) => :watching
    :recital(_) => :preening
    :answer(entry) | :first_win(entry) => mood_after(entry.outcome)
    :dare(some(round)) => mood_after_dared(round.answer)
  }

  // How many words she's basking in.
  pub live praise: Int = match @subject {
    :draft | :dare(none) => 0
    :recital(words_heard) => words_heard
    :answer(entry) | :first_win(entry) => if entry.outcome is :interrupted(_) {
      0
    } else {
      entry.heard()
    }
    :dare(some(round)) => if round.answer is :interrupted(_) { 0 } else { round.speech.size }
  }

  // The speech whose required words are ticked.
  pub live ticked: List<Word> = if game.win is some(win) and not @is_studying {
    win.entry.speech
  } else {
    desk.speech
  }

  // Call this before stopping a recital, so that a win which she has yet to answer still shows.
  pub fn turn_to_fox() { @is_studying = game.win is not none }

  pub fn turn_to_magpie() { @is_studying = false }
}
