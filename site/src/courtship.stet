import ./art/scene { Scene }
import ./composer { Composer }
import ./gossip { Gossip }
import ./magpie { Magpie }
import ./notebook_page { NotebookPage }
import ./plaque { Plaque }
import ./progress
import ./rules/crows { Crow }
import ./rules/score { par_for }
import ./rules/secrets { secrets_of }
import ./rules/words { Word }
import ./victory { Victory }
import ./visit { visit }

// The whole game for one crow.
pub view Courtship(crow: Crow) {
  live fox = visit(crow)

  // On a phone, the notebook is far below the speech, and the picture is above it.
  fn reuse(words: [Word]) {
    @fox.desk.start_from(words)
    Window.scroll_into_view("speech")
  }

  task show_the_cheese_fall {
    run while @fox.game.win is not none

    Window.scroll_into_view("scene")
  }

  <main class="courtship" class.won={@fox.game.win is not none}>
    <section class="stage leaf">
      <Scene
        crow={crow}
        mood={@fox.shown.mood}
        has_cheese={@fox.game.win is none}
        is_dared={@fox.game.posed is not none}
        praise={@fox.shown.praise}
        word={@fox.recital.word}
      />
      <Plaque crow={crow} required={@fox.game.puzzle.required} speech={@fox.shown.ticked}/>
      <div class="desk" tabindex="-1">
        <p class="narration {@fox.shown.tone}" role="status">{@fox.shown.narration}</p>
        if @fox.game.win is some(win) {
          <Victory
            crow={crow}
            win={win}
            is_listening={@fox.recital.saying is not none}
            on.start_over={@fox.questions.offer_to_start_over()}
          >
            <Magpie
              crow={crow}
              game={@fox.game}
              recital={@fox.recital}
              on.accept={@fox.accept_dare()}
              on.give_up={@fox.questions.offer_to_give_up()}
            />
          </Victory>
          // This is a new composer, so that a win sends the focus back to the top of the desk.
          if @fox.game.posed is none {
            <h3 class="eyebrow study">"Keep studying her"</h3>
            <Composer
              game={@fox.game}
              desk={@fox.desk}
              field={@fox.field}
              recital={@fox.recital}
              on.speak={@fox.speak()}
            />
          }
        } else {
          <Composer
            game={@fox.game}
            desk={@fox.desk}
            field={@fox.field}
            recital={@fox.recital}
            on.speak={@fox.speak()}
          />
        }
      </div>
    </section>
    <aside>
      <NotebookPage
        notebook={@fox.game.notebook}
        par={par_for(crow.taste)}
        win={@fox.game.win}
        can_reuse={@fox.game.posed is none}
        on.reuse={reuse(value)}
      />
      if @fox.game.win is none or @fox.game.notes.hints > 0 {
        <Gossip
          secrets={secrets_of(crow.taste)}
          solution={@fox.game.puzzle.solution}
          hints={@fox.game.notes.hints}
          is_won={@fox.game.win is not none}
          can_ask={@fox.recital.saying is none}
          on.ask={progress.record_hint(crow)}
        />
      }
    </aside>
  </main>
}
