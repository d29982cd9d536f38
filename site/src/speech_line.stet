import extra/sortable { Sortable }
import ./rules/words { Word }
import ./visit { visit }

// The tiles of the draft. Each can be dragged or clicked away, and the gaps take the caret.
pub view SpeechLine(game: visit) {
  <div id="speech" class="speech-line" tabindex="-1">
    if game.speech.is_empty() {
      <p class="placeholder">"Pick tiles below to begin a compliment…"</p>
    }
    <Sortable
      items={game.draft.tiles}
      id={tile => tile.id}
      name={tile => tile.word.text}
      label="Your speech"
      flow={:across}
      on.move={game.revise(it => it.move(value.id, value.to.index))}
    >
      view row(tile) {
        at = game.draft.tiles.find_where(other => other.id == tile.id) else return
        if at == 0 { <Gap game={game} at={0}/> }
        <PlacedTile game={game} at={at} word={tile.word}/>
        <Gap game={game} at={at + 1}/>
      }
    </Sortable>
  </div>
}

view PlacedTile(game: visit, at: Int, word: Word) {
  <button
    type="button"
    class="plain tile kind-{word.kind.name} {game.mark(at).name}"
    class.selected={game.draft.is_replacing and game.draft.caret == at + 1}
    class.saying={game.saying == at}
    aria-label="Remove word {at + 1}, {word.text}"
    on.click={game.revise(it => it.remove(at))}
  >
    {word.text}
  </button>
}

view Gap(game: visit, at: Int) {
  <button
    type="button"
    class="plain gap"
    class.leading={at == 0}
    class.caret={game.draft.caret == at and not game.draft.is_replacing}
    aria-label={if at == 0 { "Insert at the start" } else { "Insert after word {at}" }}
    on.click={game.revise(it => it.place_caret(at))}
  ></button>
}
