// A speech being said to the crow, a word at a time, and then her answer.
import ./desk { writing_desk }
import ./game { crow_game }
import ./mood { mood_after, mood_after_dared }
import ./progress
import ./rules/crows { Crow }
import ./rules/dare { Round }
import ./rules/listening { Verdict }
import ./rules/notebook { Entry }
import ./rules/words { Word }
import ./sound

// The fox hurries through words that she has heard before, and lingers where there's suspense.
const familiar_word_time = 110ms
const new_word_time = 430ms

// The magpie's speech comes with the fox's call.
pub type Speaker = fox | magpie(call: Verdict)

pub type Phase = silent | saying(at: Int, word: Word) | answered_fox(Entry) | answered_magpie(Round)

pub helper speech_recital(crow: Crow, game: crow_game, desk: writing_desk, on.begin: Speaker) {
  pub var phase = Phase.silent

  // The word that's being said, and its position.
  pub live word: Word? = if @phase is :saying(_, word) { word } else { none }
  pub live saying: Int? = if @phase is :saying(at, _) { at } else { none }

  // Begins the speech, or skips to her answer if she's already listening to it.
  pub fn begin_or_skip(speaker: Speaker, speech: [Word]) {
    entry = Entry(game.puzzle, speech)
    if recite.running {
      recite.stop()
      answer(speaker, entry)
    } else {
      recite(speaker, entry)
    }
  }

  // Ends the speech unanswered, or puts her last answer away.
  pub fn stop() {
    recite.stop()
    @phase = :silent
  }

  action recite(speaker: Speaker, entry: Entry) {
    skip if running

    familiar = game.notebook.precedent(entry.speech).heard
    on.begin(speaker)
    progress.start_listening(crow.number)
    on_exit(() => progress.stop_listening())
    does_count = match speaker {
      :fox => progress.record_speech(crow, entry.spoken())
      :magpie(call) => progress.record_call(crow, entry.speech, call)
    }

    if not does_count { return }
    for at, word in entry.spoken() {
      @phase = :saying(at, word)
      sound.play_word(at)
      await sleep(if at < familiar { familiar_word_time } else { new_word_time })
    }

    answer(speaker, entry)
  }

  // An action would otherwise outlive the visit, and she'd be listening with the fox gone.
  task end_on_leaving {
    on_exit(() => recite.stop())
    await until false
  }

  fn answer(speaker: Speaker, entry: Entry) {
    match speaker {
      :fox => {
        if entry.outcome is :interrupted(at) { desk.pick_out(at) }
        @phase = :answered_fox(entry)
        sound.play_answer(mood_after(entry.outcome))
      }
      :magpie(call) => {
        round = Round(game.puzzle, entry.speech, call)
        @phase = :answered_magpie(round)
        sound.play_answer(mood_after_dared(round.answer))
      }
    }
  }
}
