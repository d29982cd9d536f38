import ./rules/words { Kind, Word }

// The tiles to choose from, in groups of one kind. `refused` has those that are known not to come
// next.
pub view Tray(tiles: [Word], required: [Word], refused: [Word], has_mumbled: Bool, on.pick: Word) {
  fn pick(word: Word) {
    // The mumble's tile is about to be disabled, and may have the focus.
    if word == :mumble { Window.focus("tiles-blank") }
    on.pick(word)
  }

  <section class="tray" aria-label="Word tiles">
    for kind in Kind.all if tiles.any(word => word.kind == kind) {
      <div
        id="tiles-{kind.name}"
        class="group"
        role="group"
        aria-label={kind.label}
        tabindex={if kind == :blank { -1 }}
      >
        <span class="eyebrow" aria-hidden="true">{kind.label}</span>
        <div class="tiles">
          for word in tiles if word.kind == kind {
            <button
              type="button"
              class="plain tile kind-{kind.name}"
              class.required={required.has(word)}
              class.refused={refused.has(word)}
              disabled={word == :mumble and has_mumbled}
              data-tip={if refused.has(word) { "She has already refused this word here" }}
              on.click={pick(word)}
            >
              {word.text}
            </button>
          }
        </div>
      </div>
    }
  </section>
}
