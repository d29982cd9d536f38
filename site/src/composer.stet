import icons { Icon }
import ./desk { writing_desk }
import ./game { crow_game }
import ./recital { speech_recital }
import ./speech_line { SpeechLine }
import ./tray { Tray }
import ./word_field { WordField, word_field }

// Where a speech is put together, by tile or by keyboard.
pub view Composer(
  game: crow_game,
  desk: writing_desk,
  field: word_field,
  recital: speech_recital,
  on.speak,
) {
  live is_blank = desk.speech.is_empty() and desk.typed.is_empty()

  <SpeechLine desk={desk} recital={recital}/>
  <form class="controls" on.submit={on.speak()}>
    <WordField field={field} desk={desk}/>
    <button
      type="button"
      class="ghost"
      disabled={desk.draft.caret == 0}
      on.click={desk.revise(it => it.erase())}
    >
      <Icon name={icons.delete}/>
      "Erase"
    </button>
    <button type="button" class="ghost" disabled={@is_blank} on.click={desk.start_from([])}>
      "Clear"
    </button>
    <button class="primary speak" disabled={@is_blank}>
      if recital.saying is none { "Speak" } else { "Skip" }
    </button>
  </form>
  <Tray
    tiles={game.tiles}
    required={game.puzzle.required}
    refused={field.struck_out}
    has_mumbled={desk.speech.has(:mumble)}
    on.pick={field.pick(value)}
  />
}
