import ./diagram { Diagram }
import ./progress
import ./rules/crows { Crow }
import ./rules/outline { longest_outlined, outline_of }
import ./rules/score { Win, par_for }
import ./travel
import ./wedges { Prizes }
import ./wording

// The fox's reward. `children` come between his wedges and his diagram.
pub view Victory(crow: Crow, win: Win, is_listening: Bool, on.start_over, children: view()) {
  <section class="victory">
    <header>
      <Prizes wedges={win.wedges} has_feather={progress.has_feather(crow)}/>
      <hgroup>
        <h2>"The {crow.cheese} is yours!"</h2>
        <p class="reward">{wording.reward(win, par_for(crow.taste))}</p>
      </hgroup>
      if travel.resident_after(crow.number) is some(next) {
        <a class="button primary" href="?crow={next.number}">"Next crow"</a>
      } else {
        <button class="primary" on.click={travel.seek_wild_crow()}>"Find a wild crow"</button>
      }
    </header>
    children()
    if win.entry.speech.size > longest_outlined {
      <p class="muted">"Your speech is too long to draw."</p>
    } else if outline_of(crow.taste.grammar(), win.entry.speech) is some(outline) {
      <Diagram speech={win.entry.speech} outline={outline}/>
    }
    <button class="small start-over" disabled={is_listening} on.click={on.start_over()}>
      "Start this crow over"
    </button>
  </section>
}
