import widgets/combobox
import ./visit { visit }

pub view WordField(game: visit) {
  // Leaving the field only hides the list. Closing it would lose the highlight before the click on
  // Speak or on a tile had come.
  var has_focus = false

  // While the field is empty, its editing keys work on the tiles instead.
  fn edit_tiles(event: KeyEvent) {
    if not game.typed.is_empty() { return }
    match event.key {
      "Backspace" => game.revise(it => it.erase())
      "ArrowLeft" => game.revise(it => it.step_left())
      "ArrowRight" => game.revise(it => it.step_right())
      else => return
    }
  }

  <div class="word-field" on.keydown={edit_tiles(event)}>
    <input
      type="text"
      role="combobox"
      aria-label="Type a word"
      aria-autocomplete="list"
      aria-expanded={@has_focus and game.list.is_showing}
      aria-controls={game.list.id}
      aria-activedescendant={if @has_focus { game.list.active_id } else { none }}
      placeholder="or type…"
      autocomplete="off"
      autocapitalize="none"
      spellcheck="false"
      value={game.typed}
      on.input={
        if event.is_composing { game.leave_waiting(value) } else { game.type_in(value, event.text) }
        game.list.start_over()
      }
      on.compositionstart={game.start_composing()}
      on.compositionend={game.end_composing(value, event.text)}
      on.keydown={_ = game.list.press(event)}
      on.click={game.list.open()}
      on.focus={@has_focus = true}
      on.blur={@has_focus = false}
    />
    if @has_focus {
      <combobox.Listbox
        list={game.list}
        no_options={if game.snag is none { "" } else { "No matches" }}
      >
        view row(word) { {word.text} }
      </combobox.Listbox>
    }
  </div>
}
