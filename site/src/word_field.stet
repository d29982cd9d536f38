// The field in which the fox types, with its list of suggestions. rules/typing.stet says what its
// text means.
import widgets/combobox
import ./desk { writing_desk }
import ./rules/typing { Highlight, FieldReading, Snag, finishes_word }
import ./rules/words { Word }

pub helper word_field(desk: writing_desk, tiles: [Word]) {
  live reading = FieldReading(desk.typed, tiles, desk.draft)
  pub live snag: Snag? = @reading.snag()

  // A tile that would land further on isn't struck out for what she refused at the caret.
  pub live struck_out: List<Word> = desk.refused_at_caret.filter(it => @reading.lands_at_caret(it))

  live suggestions: List<Word> = @reading.suggestions
  pub live list = combobox.choices(@suggestions, mode: :auto_highlight, on.pick: pick(value))
  live highlight: Highlight? = @list.active.map(at => @reading.highlight(at))

  // Text that's being composed changes the suggestions, so its commit needs the earlier highlight.
  var highlight_before_composing: Highlight? = none

  pub fn pick(tile: Word) { desk.take_in(read(desk.typed, @highlight).take_with(tile)) }

  pub fn finish() {
    if read(desk.typed, @highlight).take_all() is some(taken) { desk.take_in(taken) }
  }

  // The field now holds `text`, after an edit that put `entered` into it.
  pub fn type_in(text: Str, entered: Str) {
    if finishes_word(entered) { take_finished(text, @highlight) } else { desk.set_typed(text) }
  }

  pub fn start_composing() { @highlight_before_composing = @highlight }

  // What an input method commits counts as a paste. If it cancels, `committed` is empty.
  pub fn end_composing(text: Str, committed: Str) {
    if finishes_word(committed) { take_finished(text, @highlight_before_composing) }
  }

  fn take_finished(text: Str, highlight: Highlight?) {
    desk.take_in(read(text, highlight).take_finished())
  }

  fn read(text: Str, highlight: Highlight?) -> FieldReading {
    FieldReading(text, tiles, desk.draft, highlight: highlight)
  }
}

pub view WordField(field: word_field, desk: writing_desk) {
  // Leaving the field only hides the list. Closing it would lose the highlight before the click on
  // Speak or on a tile had come.
  var has_focus = false

  // While the field is empty, its editing keys work on the tiles instead.
  fn edit_tiles(event: KeyEvent) {
    if not desk.typed.is_empty() { return }
    match event.key {
      "Backspace" => desk.revise(it => it.erase())
      "ArrowLeft" => desk.revise(it => it.step_left())
      "ArrowRight" => desk.revise(it => it.step_right())
      else => return
    }
  }

  <div class="word-field" on.keydown={edit_tiles(event)}>
    <input
      type="text"
      role="combobox"
      aria-label="Type a word"
      aria-autocomplete="list"
      aria-expanded={@has_focus and field.list.is_showing}
      aria-controls={field.list.id}
      aria-activedescendant={if @has_focus { field.list.active_id } else { none }}
      placeholder="or type…"
      autocomplete="off"
      autocapitalize="none"
      spellcheck="false"
      value={desk.typed}
      on.input={
        if event.is_composing { desk.set_typed(value) } else { field.type_in(value, event.text) }
        field.list.start_over()
      }
      on.compositionstart={field.start_composing()}
      on.compositionend={field.end_composing(value, event.text)}
      on.keydown={_ = field.list.press(event)}
      on.click={field.list.open()}
      on.focus={@has_focus = true}
      on.blur={@has_focus = false}
    />
    if @has_focus {
      <combobox.Listbox
        list={field.list}
        no_options={if field.snag is none { "" } else { "No matches" }}
      >
        view row(word) { {word.text} }
      </combobox.Listbox>
    }
  </div>
}
