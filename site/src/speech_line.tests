import test_tabs { BrowserTab, open_blank_tab, wait }
import ./playing { draft }

with test_tabs

const speech = "your voice is sweeter than honey"
const voice = "Remove word 2, voice"

fn open_touch_screen() -> BrowserTab {
  tab = open_blank_tab()
  tab.add_touch_screen()
  tab.visit("/")
  tab.paste("Type a word", "{speech} ")
  tab
}

test "a tile that a finger lifts and puts back stays, and a quick tap then removes it" {
  tab = open_touch_screen()
  tab.finger_down(voice, 20.0, 15.0)
  wait(1s)
  if each(false, true) {
    tab.finger_move(voice, 30.0, 15.0)
    tab.finger_move(voice, 20.0, 15.0)
  }

  tab.finger_up()
  expect draft(tab) == speech
  tab.tap(voice)
  expect draft(tab) == "your is sweeter than honey"
}
