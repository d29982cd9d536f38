import test_tabs { BrowserTab, css, open_blank_tab, open_tab, role, wait }
import ./playing { draft, field, narration, pick, say }

with test_tabs

test "a draft can be edited in the middle" {
  tab = open_tab("/")
  pick(tab, "O Crow honey Duchess")
  tab.click("Insert after word 1")
  pick(tab, "elegant peerless")
  tab.click("Erase")
  tab.click("Remove word 4, honey")
  expect draft(tab) == "O elegant Crow Duchess"
  tab.click("Clear")
  expect draft(tab) == "" and tab.is_disabled("Erase")
}

test "the next tile replaces the word that she interrupted" {
  tab = open_tab("/")
  say(tab, "O Crow Duchess voice")
  expect narration(tab) == "She cuts you off at word 3, “Duchess”. No ending could save that."
  expect tab.texts(css(".selected")) == ["Duchess"]
  pick(tab, "your")
  expect draft(tab) == "O Crow your voice"
}

test "the draft and the tray are marked with what the notebook knows" {
  tab = open_tab("/")
  say(tab, "O Crow Duchess")
  expect tab.texts(css(".tray .refused")) == ["Duchess"]
  tab.click("Clear")
  expect tab.texts(css(".tray .refused")) == []
  pick(tab, "O Crow Duchess your")
  expect tab.texts(css(".speech-line .heard")) == ["O", "Crow"]
  expect tab.texts(css(".speech-line .refused")) == ["Duchess"]
  expect tab.texts(css(".speech-line .wasted")) == ["your"]
  expect narration(tab) == "You’ve begun this way before, and she stopped you at “Duchess”."
}

test "a mistake that hasn't been tried isn't given away" {
  tab = open_tab("/")
  say(tab, "O Crow Duchess")
  pick(tab, "Empress")
  expect tab.texts(css(".speech-line .untried")) == ["Empress"]
}

const speech = "your voice is sweeter than honey"
const voice = "Remove word 2, voice"

fn open_touch_screen() -> BrowserTab {
  tab = open_blank_tab()
  tab.add_touch_screen()
  tab.visit("/")
  tab.paste(field, "{speech} ")
  tab
}

test "a tile that a finger lifts and puts back stays, and a quick tap then removes it" {
  tab = open_touch_screen()
  tab.finger_down(voice, 20.0, 15.0)
  wait(1s)
  if each(false, true) {
    tab.finger_move(voice, 30.0, 15.0)
    tab.finger_move(voice, 20.0, 15.0)
  }

  tab.finger_up()
  expect draft(tab) == speech
  tab.tap(voice)
  expect draft(tab) == "your is sweeter than honey"
}

type Pointer = finger | mouse
type Removal = tap | click | key

// Points are measured from the line, since a tile that has lifted follows the pointer.
const line = css("#speech")

fn slide(tab: BrowserTab, pointer: Pointer, x: F64, y: F64) {
  if pointer == :finger { tab.finger_move(line, x, y) } else { tab.point_at(line, x, y) }
}

// Presses "voice" for a while, goes some way down and back, and lets go. Returns whether the page
// showed the tile as lifted.
fn handle_voice(tab: BrowserTab, pointer: Pointer, rest: Duration, distance: F64) -> Bool {
  (outer, tile) = (tab.bounding_box(line), tab.bounding_box(voice))
  (x, y) = (tile.x - outer.x + 20.0, tile.y - outer.y + 10.0)
  if pointer == :finger {
    tab.finger_down(line, x, y)
  } else {
    tab.point_at(line, x, y)
    tab.pointer_down()
  }

  wait(rest)
  slide(tab, pointer, x, y + distance)
  slide(tab, pointer, x, y)
  has_lifted = tab.attribute("Move voice", "aria-pressed") == "true"
  if pointer == :finger { tab.finger_up() } else { tab.pointer_up() }
  has_lifted
}

test "a press either lifts a tile or removes it, and what comes next can still remove it" {
  set_time_limit(4m)
  (pointer, rest) = (each(Pointer.all), each(50ms, 400ms, 2s))
  tab = open_touch_screen()
  for (distance, removal) in [(0.0, Removal.key), (2.0, :click), (14.0, :tap), (30.0, :tap)] {
    // A finger that sets off at once is scrolling.
    if pointer == :finger and rest == 50ms and distance > 2.0 { continue }
    has_lifted = handle_voice(tab, pointer, rest, distance)
    expect has_lifted == if pointer == :finger { rest > 50ms } else { distance > 2.0 }
    if has_lifted {
      expect draft(tab) == speech

      // A mouse's drop is a click on the list, so Stet takes a press right after it for a double
      // one.
      if pointer == :mouse { wait(1s) }
      match removal {
        :tap => tab.tap(voice)
        :click => tab.click(voice)
        :key => tab.press_in(voice, "enter")
      }
    }

    expect draft(tab) == "your is sweeter than honey"
    tab.click("Clear")
    tab.paste(field, "{speech} ")
  }
}

test "a finger can take a tile elsewhere" {
  tab = open_touch_screen()
  tab.finger_down(voice, 20.0, 15.0)
  wait(1s)
  tab.finger_move(line, 15.0, 25.0)
  tab.finger_up()
  expect draft(tab) == "voice your is sweeter than honey"
}

test "dragging a tile moves it, and doesn't remove it" {
  tab = open_tab("/")
  pick(tab, "Crow elegant O")
  tab.drag("Remove word 3, O", "Remove word 1, Crow")
  expect draft(tab) == "O Crow elegant"
}

test "a mumble can be moved, and the keyboard keeps its place when the tile is disabled" {
  tab = open_tab("/")
  pick(tab, "Crow Duchess")
  tab.press_in("mumble", "enter")
  expect tab.is_focused(role(:group, "Blank"))
  tab.drag("Remove word 3, mumble", "Remove word 1, Crow")
  expect draft(tab) == "mumble Crow Duchess" and tab.is_disabled("mumble")
}
