import ./calling { Calling }
import ./game { crow_game }
import ./progress
import ./recital { speech_recital }
import ./rounds { Rounds }
import ./rules/crows { Crow }
import ./rules/secrets { secrets_of }
import ./rules/words { write }
import ./wording

const ordinals: List<Text> = ["first", "second", "third", "fourth", "fifth", "sixth", "seventh"]

// The second round, from the magpie's offer to the rules that the fox was up against. The focus
// comes here whenever a control in it goes away.
pub view Magpie(crow: Crow, game: crow_game, recital: speech_recital, on.accept, on.give_up) {
  // On a phone, the last call may have been confirmed with the top of the dare out of view.
  task show_what_comes_next {
    run while game.notes.dare is :accepted(_)
    restart on game.rounds.size

    if game.posed is not none { Window.scroll_into_view("confirm-call") }
    Window.scroll_into_view("magpie-title")
  }

  <section
    class="magpie"
    aria-labelledby="magpie-title"
    aria-describedby={if game.posed is not none { "posed" }}
    tabindex="-1"
  >
    if game.notes.dare.is_over() {
      <Reckoning crow={crow} game={game}/>
    } else if game.posed is some(speech) {
      <div class="row">
        <h3 id="magpie-title">"The {ordinals[game.rounds.size]} of seven speeches"</h3>
        <button class="small ghost end" on.click={on.give_up()}>"Give up"</button>
      </div>
      <Calling key={write(speech)} recital={recital} speech={speech}/>
    } else {
      <Offer
        can_win_feather={game.notes.hints == 0}
        on.accept={on.accept()}
        on.decline={on.give_up()}
      />
    }
    if not game.rounds.is_empty() { <Rounds rounds={game.rounds}/> }
  </section>
}

view Offer(can_win_feather: Bool, on.accept, on.decline) {
  <div class="offer">
    <div>
      <h3 id="magpie-title">"The magpie’s dare"</h3>
      <p>
        "“Luck! If you know her rules, foretell how she’ll take seven speeches.” "
        if can_win_feather {
          "Get all seven right to win a feather."
        } else {
          "You asked the wren, so there’s no feather to win."
        }
        " The dare will keep if you’d rather study first, or come back later."
      </p>
    </div>
    <div class="row">
      <button on.click={on.accept()}>"Accept the dare"</button>
      <button class="ghost" on.click={on.decline()}>"See her rules"</button>
    </div>
  </div>
}

view Reckoning(crow: Crow, game: crow_game) {
  <h3 id="magpie-title">
    if game.notes.dare is :given_up {
      "You gave up the magpie’s dare"
    } else {
      "You foretold " <strong class="score">{wording.score(game.rounds)}</strong>
    }
  </h3>
  if progress.has_feather(crow) {
    <p>"“So it wasn’t luck.” The magpie gives you a feather from her tail."</p>
  }
  <h4 class="eyebrow">"What she wanted all along"</h4>
  <ul class="secrets">
    for secret in secrets_of(crow.taste) { <li class.quirk={secret.is_quirk}>{secret.text}</li> }
  </ul>
}
