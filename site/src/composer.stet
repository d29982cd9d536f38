import icons { Icon }
import widgets/combobox
import ./speech_line { SpeechLine }
import ./tray { Tray }
import ./visit { visit }

// Where a speech is put together, by tile or by keyboard.
pub view Composer(game: visit) {
  live is_blank = game.speech.is_empty() and game.typed.is_empty()

  <SpeechLine game={game}/>
  <form class="controls" on.submit={game.speak()}>
    <WordField game={game}/>
    <button
      type="button"
      class="ghost"
      disabled={game.draft.caret == 0}
      on.click={game.revise(it => it.erase())}
    >
      <Icon name={icons.delete}/>
      "Erase"
    </button>
    <button type="button" class="ghost" disabled={@is_blank} on.click={game.start_from([])}>
      "Clear"
    </button>
    <button class="primary speak" disabled={@is_blank}>
      if game.saying is none { "Speak" } else { "Skip" }
    </button>
  </form>
  <Tray
    tiles={game.tiles}
    required={game.puzzle.required}
    refused={game.struck_out}
    has_mumbled={game.speech.has(:mumble)}
    on.pick={game.pick(value)}
  />
}

view WordField(game: visit) {
  // Leaving the field only hides the list. Closing it would lose the highlight before the click on
  // Speak or on a tile had come.
  var has_focus = false

  // While the field is empty, its editing keys work on the tiles instead.
  fn edit_tiles(event: KeyEvent) {
    if not game.typed.is_empty() { return }
    match event.key {
      "Backspace" => game.revise(it => it.erase())
      "ArrowLeft" => game.revise(it => it.step_left())
      "ArrowRight" => game.revise(it => it.step_right())
      else => return
    }
  }

  <div class="word-field" on.keydown={edit_tiles(event)}>
    <input
      type="text"
      role="combobox"
      aria-label="Type a word"
      aria-autocomplete="list"
      aria-expanded={@has_focus and game.list.is_showing}
      aria-controls={game.list.id}
      aria-activedescendant={if @has_focus { game.list.active_id } else { none }}
      placeholder="or type…"
      autocomplete="off"
      autocapitalize="none"
      spellcheck="false"
      value={game.typed}
      on.input={
        if event.is_composing { game.leave_waiting(value) } else { game.type_in(value, event.text) }
        game.list.start_over()
      }
      on.compositionstart={game.start_composing()}
      on.compositionend={game.end_composing(value, event.text)}
      on.keydown={_ = game.list.press(event)}
      on.click={game.list.open()}
      on.focus={@has_focus = true}
      on.blur={@has_focus = false}
    />
    if @has_focus {
      <combobox.Listbox
        list={game.list}
        no_options={if game.stuck_word is none { "" } else { "No matches" }}
      >
        view row(word) { {word.text} }
      </combobox.Listbox>
    }
  </div>
}
