import ./art/scene { Scene }
import ./composer { Composer }
import ./gossip { Gossip }
import ./magpie { Magpie }
import ./notebook_page { NotebookPage }
import ./plaque { Plaque }
import ./progress
import ./rules/crows { Crow }
import ./rules/score { par_for }
import ./rules/secrets { secrets_of }
import ./rules/words { Word }
import ./victory { Victory }
import ./visit { visit }

// The whole game for one crow.
pub view Courtship(crow: Crow) {
  live game = visit(crow)

  // On a phone, the notebook is far below the speech, and the picture is above it.
  fn reuse(words: [Word]) {
    @game.start_from(words)
    Window.scroll_into_view("speech")
  }

  task show_the_cheese_fall {
    run while @game.win is not none

    Window.scroll_into_view("scene")
  }

  <main class="courtship" class.won={@game.win is not none}>
    <section class="stage leaf">
      <Scene
        crow={crow}
        mood={@game.mood}
        has_cheese={@game.win is none}
        is_dared={@game.posed is not none}
        praise={@game.praise}
        word={@game.word}
      />
      <Plaque crow={crow} required={@game.puzzle.required} speech={@game.ticked}/>
      <div class="desk" tabindex="-1">
        <p class="narration {@game.tone}" role="status">{@game.narration}</p>
        if @game.win is some(win) {
          <Victory
            crow={crow}
            win={win}
            is_listening={@game.saying is not none}
            on.start_over={@game.offer_to_start_over()}
          >
            <Magpie crow={crow} game={@game}/>
          </Victory>
          // This is a new composer, so that a win sends the focus back to the top of the desk.
          if @game.posed is none {
            <h3 class="eyebrow study">"Keep studying her"</h3>
            <Composer game={@game}/>
          }
        } else {
          <Composer game={@game}/>
        }
      </div>
    </section>
    <aside>
      <NotebookPage
        notebook={@game.notebook}
        par={par_for(crow.taste)}
        win={@game.win}
        can_reuse={@game.posed is none}
        on.reuse={reuse(value)}
      />
      if @game.win is none or @game.notes.hints > 0 {
        <Gossip
          secrets={secrets_of(crow.taste)}
          solution={@game.puzzle.solution}
          hints={@game.notes.hints}
          is_won={@game.win is not none}
          can_ask={@game.saying is none}
          on.ask={progress.record_hint(crow)}
        />
      }
    </aside>
  </main>
}
