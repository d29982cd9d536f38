import icons { Icon }
import ./speech_line { SpeechLine }
import ./tray { Tray }
import ./visit { visit }
import ./word_field { WordField }

// Where a speech is put together, by tile or by keyboard.
pub view Composer(game: visit) {
  live is_blank = game.speech.is_empty() and game.typed.is_empty()

  <SpeechLine game={game}/>
  <form class="controls" on.submit={game.speak()}>
    <WordField game={game}/>
    <button
      type="button"
      class="ghost"
      disabled={game.draft.caret == 0}
      on.click={game.revise(it => it.erase())}
    >
      <Icon name={icons.delete}/>
      "Erase"
    </button>
    <button type="button" class="ghost" disabled={@is_blank} on.click={game.start_from([])}>
      "Clear"
    </button>
    <button class="primary speak" disabled={@is_blank}>
      if game.saying is none { "Speak" } else { "Skip" }
    </button>
  </form>
  <Tray
    tiles={game.tiles}
    required={game.puzzle.required}
    refused={game.struck_out}
    has_mumbled={game.speech.has(:mumble)}
    on.pick={game.pick(value)}
  />
}
