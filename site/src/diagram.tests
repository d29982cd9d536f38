import test_tabs { BrowserTab, css, open_tab, wait }
import ./playing { say, win_first_crow }
import ./rules/speeches { eighth_win, first_win }

// Whether an arch starts over one word and comes down over the other.
fn has_arch(tab: BrowserTab, opener: Str, closer: Str) -> Bool {
  from = tab.attribute(css(".diagram .word", text: opener), "x") else return false
  to = tab.attribute(css(".diagram .word", text: closer), "x") else return false
  tab.count(css(".arch[d^='M {from} '][d$=' {to} 0']")) == 1
}

// The words that a bracket lies under.
fn words_over(tab: BrowserTab, label: Str) -> Text {
  bracket = tab.bounding_box(css(".bracket", text: label))
  words = tab.texts(css(".diagram .word"))
  var over = List<Text>()
  for at, box in tab.bounding_boxes(css(".diagram .word")) {
    if bracket.x < box.x + box.width / 2.0 < bracket.x + bracket.width { over.push(words[at]) }
  }

  over.join(" ")
}

test "the winning speech is drawn with each boast arching to its title" with test_tabs {
  tab = open_tab("/")
  win_first_crow(tab)
  expect tab.texts(css(".diagram .word")).join(" ") == first_win
  expect tab.count(css(".arch")) == 3
  expect has_arch(tab, "elegant", "Empress") and has_arch(tab, "peerless", "Duchess")
  expect has_arch(tab, "darker", "midnight")
  expect tab.texts(css(".bracket")) == ["greeting", "remark"]
  expect words_over(tab, "greeting") == "O elegant peerless Crow Duchess Empress"
  expect words_over(tab, "remark") == "your gaze is darker than midnight"
}

test "admirers and a pair get brackets of their own" with test_tabs {
  tab = open_tab("/?crow=8")
  say(tab, eighth_win)
  expect tab.count(css(".arch")) == 6 and tab.count(css(".bracket")) == 4
  expect words_over(tab, "greeting") == "O elegant Crow Princess"
  expect words_over(tab, "admirers") == "which kings whom poets covet envy"
  expect words_over(tab, "pair") == "sweeter than starlight yet darker than honey"
  expect words_over(tab, "remark")
    == "your voice which kings whom poets covet envy is sweeter than starlight yet darker than honey"
}

test "a bracket is lowered only by those inside it" {
  spans = [
    Span { phrase: :greeting, first: 0, last: 1 },
    Span { phrase: :aside, first: 4, last: 6 },
    Span { phrase: :couplet, first: 8, last: 14 },
    Span { phrase: :remark, first: 2, last: 14 },
  ]

  expect spans.map(span => row_of(span, spans)) == [0, 0, 0, 1]
}

const more = "There’s more of the diagram. Scroll it sideways to see the rest."

fn is_in_view(tab: BrowserTab, target: Str) -> Bool {
  frame = tab.bounding_box(css(".diagram"))
  tab.bounding_boxes(target)
    .all(box => frame.x <= box.x and box.x + box.width <= frame.x + frame.width)
}

test "on a phone, the page says that there's more of the diagram" with test_tabs {
  tab = open_tab("/?crow=8")
  tab.resize(390, 800)
  say(tab, eighth_win)
  wait(2s)
  expect tab.count(css(".diagram .word")) == 22
  expect not is_in_view(tab, css(".diagram .word", text: "amen")) and tab.is_visible(more)
  expect not tab.overflows_horizontally(css("html"))
}

fn is_cut_off(tab: BrowserTab) -> Bool {
  tab.bounding_box(css(".diagram svg")).width > tab.bounding_box(css(".diagram")).width
}

test "at any width, the page says that there's more exactly if there is" with test_tabs {
  set_time_limit(2m)
  (number, speech) = each((1, first_win), (8, eighth_win))
  tab = open_tab("/?crow={number}")
  say(tab, speech)
  wait(2s)
  expect not is_cut_off(tab) and not tab.is_visible(more)
  for width in [320, 390, 560, 640, 700, 844, 992, 1000, 1100, 1920, 390, 1280] {
    tab.resize(width, 800)
    wait(100ms)
    expect tab.is_visible(more) == is_cut_off(tab)
    expect not tab.overflows_horizontally(css("html"))
  }
}

// Tests can't read styles, so this is from diagram.css. It's the size of a bracket's label.
const smallest_font = 14.0

test "on a phone, held either way, no word of the diagram is under 14 pixels" with test_tabs {
  tab = open_tab("/?crow=8")
  say(tab, eighth_win)
  view_box = tab.attribute(css(".diagram svg"), "viewBox") else panic("it has a viewBox")
  [_, _, drawn_width, drawn_height] =
    view_box.words().list().filter_map(it => it.to_float()) else panic("a viewBox has four numbers")
  for (width, height) in [(320, 560), (390, 844), (844, 390), (956, 440)] {
    tab.resize(width, height)
    box = tab.bounding_box(css(".diagram svg"))
    expect smallest_font * min(box.width / drawn_width, box.height / drawn_height) >= 14.0
  }
}

test "both ends of the diagram can be reached by touch and by keyboard" with test_tabs {
  set_time_limit(2m)
  is_touch = each(true, false)
  tab = open_tab("/?crow=8")
  tab.resize(390, 1200)
  say(tab, eighth_win)
  wait(2s)
  tab.focus("See her rules")
  tab.press("tab")
  expect tab.is_focused(css(".diagram"))
  for (word, key, from, to) in [("amen", "right", 330.0, 10.0), ("O", "left", 10.0, 330.0)] {
    target = css(".diagram .word", text: word)
    expect not is_in_view(tab, target)
    for _ in 0..40 {
      if is_in_view(tab, target) { break }
      if is_touch {
        tab.finger_down(css(".diagram"), from, 30.0)
        tab.finger_move(css(".diagram"), to, 30.0)
        tab.finger_up()
      } else {
        tab.press(key)
      }
    }

    expect is_in_view(tab, target)
  }
}
