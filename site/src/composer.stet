import icons { Icon }
import widgets/combobox
import ./speech_line { SpeechLine }
import ./tray { Tray }
import ./visit { visit }

// Where a speech is put together, by tile or by keyboard.
pub view Composer(game: visit) {
  live is_blank = game.speech.is_empty() and game.typed.is_empty()

  <SpeechLine game={game}/>
  <form class="controls" on.submit={game.speak()}>
    <WordField game={game}/>
    <button
      type="button"
      class="ghost"
      disabled={game.draft.caret == 0}
      on.click={game.revise(it => it.erase())}
    >
      <Icon name={icons.delete}/>
      "Erase"
    </button>
    <button type="button" class="ghost" disabled={@is_blank} on.click={game.start_from([])}>
      "Clear"
    </button>
    <button class="primary speak" disabled={@is_blank}>
      if game.saying is none { "Speak" } else { "Skip" }
    </button>
  </form>
  <Tray
    tiles={game.tiles}
    required={game.puzzle.required}
    refused={game.struck_out}
    on.pick={game.pick(value)}
  />
}

view WordField(game: visit) {
  // While the field is empty, its editing keys work on the tiles instead.
  fn edit_tiles(event: KeyEvent) {
    if not game.typed.is_empty() { return }
    match event.key {
      "Backspace" => game.revise(it => it.erase())
      "ArrowLeft" => game.revise(it => it.place_caret(it.caret - 1))
      "ArrowRight" => game.revise(it => it.place_caret(it.caret + 1))
      else => return
    }
  }

  <div class="word-field" on.keydown={edit_tiles(event)}>
    <combobox.Combobox
      aria-label="Type a word"
      placeholder="or type…"
      autocapitalize="none"
      spellcheck="false"
      mode={:auto_highlight}
      text={game.typed}
      options={game.suggestions}
      on.input={game.type_in(value)}
      on.pick={game.pick(value)}
    >
      view row(word) { {word.text} }
    </combobox.Combobox>
  </div>
}
