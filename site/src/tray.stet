import ./rules/words { Kind, Word }

// The tiles to choose from, in groups of one kind. `refused` has those that are known not to come
// next.
pub view Tray(tiles: [Word], required: [Word], refused: [Word], on.pick: Word) {
  <section class="tray" aria-label="Word tiles">
    for kind in Kind.all if tiles.any(word => word.kind == kind) {
      <div class="group" role="group" aria-label={kind.label}>
        <span class="eyebrow" aria-hidden="true">{kind.label}</span>
        <div class="tiles">
          for word in tiles if word.kind == kind {
            <button
              type="button"
              class="plain tile kind-{kind.name}"
              class.required={required.has(word)}
              class.refused={refused.has(word)}
              data-tip={if refused.has(word) { "She has already refused this word here" }}
              on.click={on.pick(word)}
            >
              {word.text}
            </button>
          }
        </div>
      </div>
    }
  </section>
}
