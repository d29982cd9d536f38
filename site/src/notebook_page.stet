import icons { Icon }
import ./rules/notebook { Entry, Notebook }
import ./rules/score { Win }
import ./rules/words { Word, write }
import ./wording

// The openers are suggested until the fox has made this many speeches.
const beginners_speeches = 4

const openers: List<List<Word>> = [
  [:o, :crow],
  [:o, :dazzling, :crow],
  [:your, :voice, :be, :sweeter, :than, :honey],
]

// Every speech so far, with the newest first.
pub view NotebookPage(
  notebook: Notebook,
  par: Int,
  win: Win?,
  can_reuse: Bool,
  on.reuse: List<Word>,
) {
  live untried = openers.filter(opener => not notebook.has_answer_to(opener))

  entries = notebook.entries

  <section class="notebook leaf">
    <header>
      <h2>"Fox’s notebook"</h2>
      <span class="eyebrow tally">
        "{entries.size.with_noun("speech", "speeches")} · par {par}"
      </span>
    </header>
    // While its lines are disabled, the keyboard needs some other way to scroll it.
    <div class="sheet" role="group" aria-label="Your speeches" tabindex={if not can_reuse { 0 }}>
      <ol reversed>
        for number in reverse 0..entries.size {
          entry = entries.get(number) else continue
          <li>
            <Line
              entry={entry}
              is_first_win={win?.speeches == number + 1}
              can_reuse={can_reuse}
              on.reuse={on.reuse(entry.speech[..entry.heard()])}
            />
          </li>
        }
      </ol>
      if win is none and entries.size < beginners_speeches and not @untried.is_empty() {
        <div class="advice">
          <p>"Her rules are secret. Try short phrases, and see where she stops listening."</p>
          <span class="eyebrow">"Old favorites to start with"</span>
          for i, opener in @untried key i {
            <button class="opener" on.click={on.reuse(opener)}>"“{write(opener)}”"</button>
          }
        </div>
      }
    </div>
  </section>
}

view Line(entry: Entry, is_first_win: Bool, can_reuse: Bool, on.reuse) {
  <button
    class="plain entry"
    disabled={not can_reuse}
    data-tip={if can_reuse { "Start a new speech from the words that she liked" }}
    on.click={on.reuse()}
  >
    match entry.outcome {
      :interrupted(_) => <span class="danger"><Icon name={icons.x}/></span>
      :unfinished => <span class="muted"><Icon name={icons.ellipsis}/></span>
      :lacking | :won => <span class="success"><Icon name={icons.check}/></span>
    }
    <span class="words">
      {write(entry.speech[..entry.heard()])}
      if entry.outcome is :interrupted(at) { " " <del>{entry.speech[at].text}</del> }
    </span>
    <small>{wording.caption(entry.outcome, is_first_win)}</small>
  </button>
}
