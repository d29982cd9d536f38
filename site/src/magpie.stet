import ./rules/crows { Crow }
import ./rules/secrets { secrets_of }
import ./visit { visit }

// The second round, from the magpie's offer to the rules that the fox was up against. The focus
// comes here whenever a control in it goes away.
pub view Magpie(crow: Crow, game: visit) {
  <section class="magpie" aria-labelledby="magpie-title" tabindex="-1">
    if game.notes.dare is :unanswered {
      <Offer game={game}/>
    } else {
      <h3 id="magpie-title" class="eyebrow">"What she wanted all along"</h3>
      <ul class="secrets">
        for secret in secrets_of(crow.taste) {
          <li class.quirk={secret.is_quirk}>{secret.text}</li>
        }
      </ul>
    }
  </section>
}

view Offer(game: visit) {
  <div class="offer">
    <div>
      <h3 id="magpie-title">"The magpie’s dare"</h3>
      <p>
        "“Luck! If you know her rules, foretell how she’ll take seven speeches.” "
        if game.notes.hints == 0 {
          "Get all seven right to win a feather."
        } else {
          "You asked the wren, so there’s no feather to win."
        }
        " The dare will keep if you’d rather study first, or come back later."
      </p>
    </div>
    <div class="row">
      <button on.click={game.offer_to_give_up()}>"See her rules"</button>
    </div>
  </div>
}
