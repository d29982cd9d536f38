import test_tabs { BrowserTab, css, open_tab, wait }
import ./playing { say, win_first_crow }

// Whether an arch starts over one word and comes down over the other.
fn has_arch(tab: BrowserTab, opener: Str, closer: Str) -> Bool {
  from = tab.attribute(css(".diagram .word", text: opener), "x") else return false
  to = tab.attribute(css(".diagram .word", text: closer), "x") else return false
  tab.count(css(".arch[d^='M {from} '][d$=' {to} 0']")) == 1
}

// The words that a bracket lies under.
fn words_over(tab: BrowserTab, label: Str) -> Text {
  bracket = tab.bounding_box(css(".bracket", text: label))
  words = tab.texts(css(".diagram .word"))
  var over = List<Text>()
  for at, box in tab.bounding_boxes(css(".diagram .word")) {
    if bracket.x < box.x + box.width / 2.0 < bracket.x + bracket.width { over.push(words[at]) }
  }

  over.join(" ")
}

test "the winning speech is drawn with each boast arching to its title" with test_tabs {
  tab = open_tab("/")
  win_first_crow(tab)
  expect tab.texts(css(".diagram .word")).join(" ")
    == "O elegant peerless Crow Duchess Empress your gaze is darker than midnight"
  expect tab.count(css(".arch")) == 3
  expect has_arch(tab, "elegant", "Empress") and has_arch(tab, "peerless", "Duchess")
  expect has_arch(tab, "darker", "midnight")
  expect tab.texts(css(".bracket")) == ["greeting", "remark"]
  expect words_over(tab, "greeting") == "O elegant peerless Crow Duchess Empress"
  expect words_over(tab, "remark") == "your gaze is darker than midnight"
}

test "a bracket is lowered only by those inside it" {
  spans = [
    Span { phrase: :greeting, first: 0, last: 1 },
    Span { phrase: :aside, first: 4, last: 6 },
    Span { phrase: :couplet, first: 8, last: 14 },
    Span { phrase: :remark, first: 2, last: 14 },
  ]

  expect spans.map(span => row_of(span, spans)) == [0, 0, 0, 1]
}

const more = "There’s more of the diagram. Scroll it sideways to see the rest."

const eighth_win = "O elegant Crow Princess truly your voice which kings whom poets covet envy "
  + "is sweeter than starlight yet darker than honey amen"

fn is_in_view(tab: BrowserTab, target: Str) -> Bool {
  frame = tab.bounding_box(css(".diagram"))
  tab.bounding_boxes(target)
    .all(box => frame.x <= box.x and box.x + box.width <= frame.x + frame.width)
}

test "on a phone, the page says that there's more of the diagram" with test_tabs {
  tab = open_tab("/?crow=8")
  tab.resize(390, 800)
  say(tab, eighth_win)
  wait(2s)
  expect tab.count(css(".diagram .word")) == 22
  expect not is_in_view(tab, css(".diagram .word", text: "amen")) and tab.is_visible(more)
  expect not tab.overflows_horizontally(css("html"))
}
