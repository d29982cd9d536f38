import extra/sortable
import ./rules/words { Word }
import ./visit { visit }

// The tiles of the draft. Each can be dragged or clicked away, and the gaps take the caret.
pub view SpeechLine(game: visit) {
  live board = sortable.board(
    [game.draft.tiles],
    tile => tile.id,
    tile => tile.word.text,
    flow: :across,
    on.move: game.revise(it => it.move(value.id, value.to.index)),
  )

  // A finger that lifts a tile and lets go nearby is also a click, which comes after the drop.
  var has_press_lifted = false

  task notice_lift {
    run while @board.holding is not none

    @has_press_lifted = true
  }

  fn remove_unless_dropped(at: Int, click: PointerEvent) {
    is_by_key = click.click_count == 0
    if is_by_key or not @has_press_lifted { game.revise(it => it.remove(at)) }
  }

  <div id="speech" class="speech-line" tabindex="-1">
    if game.speech.is_empty() {
      <p class="placeholder">"Pick tiles below to begin a compliment…"</p>
    }
    <sortable.Column board={@board} index={0} label="Your speech">
      view row(tile) {
        at = game.draft.tiles.find_where(other => other.id == tile.id) else return
        if at == 0 { <Gap game={game} at={0}/> }
        <PlacedTile
          game={game}
          at={at}
          word={tile.word}
          on.pointerdown={@has_press_lifted = false}
          on.click={remove_unless_dropped(at, event)}
        />
        <Gap game={game} at={at + 1}/>
      }
    </sortable.Column>
  </div>
}

view PlacedTile(game: visit, at: Int, word: Word, ...button) {
  <button
    type="button"
    class="plain tile kind-{word.kind.name} {game.mark(at).name}"
    class.selected={game.draft.is_replacing and game.draft.caret == at + 1}
    class.saying={game.saying == at}
    aria-label="Remove word {at + 1}, {word.text}"
    ...
  >
    {word.text}
  </button>
}

view Gap(game: visit, at: Int) {
  <button
    type="button"
    class="plain gap"
    class.leading={at == 0}
    class.caret={game.draft.caret == at and not game.draft.is_replacing}
    aria-label={if at == 0 { "Insert at the start" } else { "Insert after word {at}" }}
    on.click={game.revise(it => it.place_caret(at))}
  ></button>
}
