import extra/sortable { Sortable }
import ./rules/draft { Draft }

// The tiles of the draft. Each can be dragged or clicked away, and the gaps take the caret.
pub view SpeechLine(
  draft: Draft,
  on.remove: Int,
  on.place_caret: Int,
  on.move: sortable.Move<Int>,
) {
  <div class="speech-line" tabindex="-1">
    if draft.tiles.is_empty() {
      <p class="placeholder">"Pick tiles below to begin a compliment…"</p>
    }
    <Sortable
      items={draft.tiles}
      id={tile => tile.id}
      name={tile => tile.word.text}
      label="Your speech"
      flow={:across}
      on.move={on.move(value)}
    >
      view row(tile) {
        at = draft.tiles.find_where(other => other.id == tile.id) else return
        if at == 0 {
          <Gap draft={draft} at={0} on.choose={on.place_caret(0)}/>
        }
        <button
          type="button"
          class="plain tile kind-{tile.word.kind.name}"
          class.selected={draft.is_replacing and draft.caret == at + 1}
          aria-label="Remove word {at + 1}, {tile.word.text}"
          on.click={on.remove(at)}
        >
          {tile.word.text}
        </button>
        <Gap draft={draft} at={at + 1} on.choose={on.place_caret(at + 1)}/>
      }
    </Sortable>
  </div>
}

view Gap(draft: Draft, at: Int, on.choose) {
  <button
    type="button"
    class="plain gap"
    class.caret={draft.caret == at and not draft.is_replacing}
    aria-label={if at == 0 { "Insert at the start" } else { "Insert after word {at}" }}
    on.click={on.choose()}
  ></button>
}
