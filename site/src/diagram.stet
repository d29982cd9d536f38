// A winning speech, with an arch over each pair of words that answer each other, and a bracket
// under each of its main parts.
import browser
import ./rules/grammar { Phrase }
import ./rules/outline { Outline, Span }
import ./rules/words { Word, write }

const word_gap = 10.0
const bracket_height = 25.0

// Where a word sits along the line.
data Slot { left: F64, right: F64 }

fn Slot.middle(self) -> F64 { (@left + @right) / 2.0 }

fn slots_for(speech: [Word]) -> List<Slot> {
  var slots = List<Slot>(), left = word_gap
  for word in speech {
    right = left + F64(word.text.bytes.sum(letter_width))
    slots.push(Slot { left, right })
    left = right + word_gap
  }

  slots
}

// These are rough, since fonts differ, so each word is then stretched to fit its slot.
table letter_width(letter: u8) -> Int {
  'f' or 'i' or 'l' or 'r' or 't' => 5
  'm' or 'w' or 'A'..='Z'         => 12
  else                            => 8
}

table label_of(phrase: Phrase) -> Str? {
  :greeting => "greeting"
  :remark   => "remark"
  :aside    => "admirers"
  :couplet  => "pair"
  else      => none
}

// A bracket goes below any that are inside it.
fn row_of(span: Span, spans: [Span]) -> Int {
  inside = spans.filter(it => it != span and span.first <= it.first and it.last <= span.last)
  inside.map(it => row_of(it, inside) + 1).max() else 0
}

// A wider arch is always taller, so arches that nest never cross.
fn arch_height(width: F64) -> F64 { 3.6 * width.sqrt() }

pub view Diagram(speech: [Word], outline: Outline) {
  var is_cut_off = false

  // This hears only of the frame's size, so the frame has a key, and a new speech gets a new one.
  fn watch_size(frame: HTMLElement) {
    ResizeObserver(_ => @is_cut_off = frame.scroll_width > frame.client_width).observe(frame)
  }

  slots = slots_for(speech)
  spans = outline.spans.filter(span => label_of(span.phrase) is not none)
  width = (slots.last()?.right else 0.0) + word_gap
  heights =
    outline.ties.map(tie => arch_height(slots[tie.closer].middle() - slots[tie.opener].middle()))
  above = (heights.max() else 0.0).ceil() + 6.0
  below = 52.0 + bracket_height * F64(spans.map(span => row_of(span, spans)).max() else 0)

  if @is_cut_off {
    <p class="muted">"There’s more of the diagram. Scroll it sideways to see the rest."</p>
  }
  <figure
    class="diagram"
    key={write(speech)}
    tabindex="0"
    style.--width="{width}px"
    on.mount={watch_size(element)}
  >
    <svg
      viewBox="0 {-above} {width} {above + below}"
      role="img"
      aria-label="How your speech nests: {write(speech)}"
    >
      for i, tie in outline.ties key i {
        <Arch
          word={speech[tie.opener]}
          from={slots[tie.opener].middle()}
          to={slots[tie.closer].middle()}
        />
      }
      for at, word in speech key at {
        <text
          class="word kind-{word.kind.name}"
          x={slots[at].middle()}
          y="18"
          textLength={slots[at].right - slots[at].left}
        >
          {word.text}
        </text>
      }
      for i, span in spans key i {
        <Bracket
          label={label_of(span.phrase) else ""}
          slot={Slot { left: slots[span.first].left, right: slots[span.last].right }}
          row={row_of(span, spans)}
        />
      }
    </svg>
  </figure>
}

view Arch(word: Word, from: F64, to: F64) {
  <path
    class="arch kind-{word.kind.name}"
    d="M {from} 0 A {(to - from) / 2.0} {arch_height(to - from)} 0 0 1 {to} 0"
  />
}

view Bracket(label: Str, slot: Slot, row: Int) {
  <g class="bracket" transform="translate(0 {27.0 + bracket_height * F64(row)})">
    <path d="M {slot.left} 0 v 5 H {slot.right} v -5"/>
    <text x={slot.middle()} y="19">{label}</text>
  </g>
}
