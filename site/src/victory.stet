import ./diagram { Diagram }
import ./rules/crows { Crow }
import ./rules/outline { longest_outlined, outline_of }
import ./rules/score { Win, par_for }
import ./rules/secrets { secrets_of }
import ./travel
import ./wedges { Wedges }
import ./wording

// The fox's reward, and the rules that he was up against.
pub view Victory(crow: Crow, win: Win, is_listening: Bool, on.start_over) {
  <section class="victory">
    <header>
      <Wedges count={win.wedges}/>
      <hgroup>
        <h2>"The {crow.cheese} is yours!"</h2>
        <p class="reward">{wording.reward(win, par_for(crow.taste))}</p>
      </hgroup>
      if travel.resident_after(crow.number) is some(next) {
        <a class="button primary" href="?crow={next.number}">"Next crow"</a>
      } else {
        <button class="primary" on.click={travel.seek_wild_crow()}>"Find a wild crow"</button>
      }
    </header>
    if win.entry.speech.size > longest_outlined {
      <p class="muted">"Your speech is too long to draw."</p>
    } else if outline_of(crow.taste.grammar(), win.entry.speech) is some(outline) {
      <Diagram speech={win.entry.speech} outline={outline}/>
    }
    <h3 class="eyebrow">"What she wanted all along"</h3>
    <ul class="secrets">
      for secret in secrets_of(crow.taste) { <li class.quirk={secret.is_quirk}>{secret.text}</li> }
    </ul>
    <button class="small start-over" disabled={is_listening} on.click={on.start_over()}>
      "Start this crow over"
    </button>
  </section>
}
