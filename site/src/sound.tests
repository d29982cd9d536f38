import test_tabs { open_tab, wait }
import ./playing { field, narration }

with test_tabs

test "sound is off at first, stays on once it's chosen, and doesn't upset a long recital" {
  tab = open_tab("/")
  tab.click("Turn sound on")
  tab.reload()
  expect tab.is_visible("Turn sound off")
  tab.set_frame_rate(4)
  tab.type(field, "O {"elegant ".repeat(22)}")
  tab.click("Speak")
  wait(11s)
  expect narration(tab).starts_with("So far, so good.")
}
