// The fox's visit to one crow.
import icons { Icon }
import ./art/scene { Scene }
import ./mood { mood_after }
import ./plaque { Plaque }
import ./rules/crows { Crow }
import ./rules/draft { Draft }
import ./rules/puzzle { Outcome }
import ./speech_line { SpeechLine }
import ./tray { Tray }
import ./wording

pub view Courtship(crow: Crow) {
  live puzzle = crow.puzzle()
  var draft = Draft()
  var outcome: Outcome? = none
  live mood = @outcome.map(mood_after) else :watching

  fn speak() {
    @outcome = @puzzle.hear(@draft.words())
    if @outcome is some(:interrupted(at)) { @draft.select(at) }
  }

  fn revise(change: fn(edit Draft)) {
    @outcome = none
    change(edit @draft)
  }

  <section class="stage leaf">
    <Scene crow={crow} mood={@mood} praise={0}/>
    <Plaque crow={crow} required={@puzzle.required} speech={@draft.words()}/>
    <div class="desk">
      <p class="narration {@mood.name}" role="status">
        if @outcome is some(outcome) {
          {wording.reaction(@puzzle, @draft.words(), outcome)}
        } else {
          "She’ll listen until the first word that can’t belong to a compliment."
        }
      </p>
      <SpeechLine
        draft={@draft}
        on.remove={revise(it => it.remove(value))}
        on.place_caret={revise(it => it.place_caret(value))}
        on.move={revise(it => it.move(value.id, value.to.index))}
      />
      <div class="row">
        <button class="ghost" disabled={@draft.caret == 0} on.click={revise(it => it.erase())}>
          <Icon name={icons.delete}/>"Erase"
        </button>
        <button
          class="ghost"
          disabled={@draft.tiles.is_empty()}
          on.click={revise(it => it = Draft())}
        >
          "Clear"
        </button>
        <button class="primary end speak" disabled={@draft.tiles.is_empty()} on.click={speak()}>
          "Speak"
        </button>
      </div>
      <Tray
        tiles={@puzzle.tiles()}
        required={@puzzle.required}
        on.pick={revise(it => it.add(value))}
      />
    </div>
  </section>
}
