import extra/sortable
import ./desk { writing_desk }
import ./recital { speech_recital }
import ./rules/notebook { Precedent }
import ./rules/words { Word }

// The tiles of the draft. Each can be dragged or clicked away, and the gaps take the caret.
pub view SpeechLine(desk: writing_desk, recital: speech_recital) {
  live board = sortable.board(
    [desk.draft.tiles],
    tile => tile.id,
    tile => tile.word.text,
    flow: :across,
    on.move: desk.revise(it => it.move(value.id, value.to.index)),
  )

  // A finger that lifts a tile and lets go nearby is also a click, which comes after the drop.
  var has_press_lifted = false

  task notice_lift {
    run while @board.holding is not none

    @has_press_lifted = true
  }

  fn remove_unless_dropped(at: Int, click: PointerEvent) {
    is_by_key = click.click_count == 0
    if is_by_key or not @has_press_lifted { desk.revise(it => it.remove(at)) }
  }

  <div id="speech" class="speech-line" tabindex="-1">
    if desk.speech.is_empty() {
      <p class="placeholder">"Pick tiles below to begin a compliment…"</p>
    }
    <sortable.Column board={@board} index={0} label="Your speech">
      view row(tile) {
        at = desk.draft.tiles.find_where(other => other.id == tile.id) else return
        if at == 0 { <Gap desk={desk} at={0}/> }
        <PlacedTile
          desk={desk}
          recital={recital}
          at={at}
          word={tile.word}
          on.pointerdown={@has_press_lifted = false}
          on.click={remove_unless_dropped(at, event)}
        />
        <Gap desk={desk} at={at + 1}/>
      }
    </sortable.Column>
  </div>
}

view PlacedTile(desk: writing_desk, recital: speech_recital, at: Int, word: Word, ...button) {
  // While she listens, the marks show only how far she has got.
  precedent = if recital.saying is some(heard) { Precedent { heard } } else { desk.precedent }

  <button
    type="button"
    class="plain tile kind-{word.kind.name} {precedent.mark(at).name}"
    class.selected={desk.draft.is_replacing and desk.draft.caret == at + 1}
    class.saying={recital.saying == at}
    aria-label="Remove word {at + 1}, {word.text}"
    ...
  >
    {word.text}
  </button>
}

view Gap(desk: writing_desk, at: Int) {
  <button
    type="button"
    class="plain gap"
    class.leading={at == 0}
    class.caret={desk.draft.caret == at and not desk.draft.is_replacing}
    aria-label={if at == 0 { "Insert at the start" } else { "Insert after word {at}" }}
    on.click={desk.revise(it => it.place_caret(at))}
  ></button>
}
