import ../mood { Mood }
import ../rules/crows { Crow }
import ../rules/words { Word }
import ./cheese { Cheese }
import ./crow { CrowFigure }
import ./fox { FoxFigure }
import ./magpie { MagpieFigure }
import ./wood { Wood }

// `praise` is how many words she has just enjoyed, and `word` is the one that's being said.
// The magpie comes once the cheese has dropped, and does the talking if `is_dared`.
pub view Scene(crow: Crow, mood: Mood, has_cheese: Bool, is_dared: Bool, praise: Int, word: Word?) {
  // Each word puffs her up a little less than the last, so that there's always room for another.
  live pride = F64(praise) / F64(praise + 5)

  <svg
    id="scene"
    class="scene {mood.name}"
    viewBox="0 0 900 300"
    preserveAspectRatio="xMaxYMid slice"
    role="img"
    aria-label="{crow.name} {mood.describe(has_cheese)}."
    aria-describedby={if not has_cheese { "onlooker" }}
  >
    <Wood sky={crow.sky}/>
    if not has_cheese {
      <desc id="onlooker">"A magpie has landed under the oak."</desc>
      <g transform="translate(722 292)">
        <MagpieFigure is_talking={is_dared and word is not none}/>
      </g>
    }
    <g transform="translate(660 182)"><CrowFigure hat={crow.hat} mood={mood} pride={@pride}/></g>
    <g transform="translate(470 290)">
      <FoxFigure mood={if is_dared { :watching } else { mood }}/>
    </g>
    <g class="prize {if has_cheese { "held" } else { "dropped" }}">
      <g transform="translate(572 104)"><Cheese/></g>
    </g>
    if not mood.murmur.is_empty() {
      <g class="murmur" transform="translate(508 44)"><Bubble key={mood} text={mood.murmur}/></g>
    }
    if word is some(spoken) {
      <g
        class="flattery"
        transform={if is_dared { "translate(616 216)" } else { "translate(402 106)" }}
      >
        <Bubble key={praise} text={spoken.text}/>
      </g>
    }
  </svg>
}

view Bubble(text: Str) {
  <g class="bubble">
    <path d="M-40 -20 H40 a20 20 0 0 1 6 39 l12 15 l-28 -14 H-40 a20 20 0 0 1 0 -40Z"/>
    <text y="7">{text}</text>
  </g>
}
