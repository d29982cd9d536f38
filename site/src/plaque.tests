import test_tabs { css, open_tab }
import ./playing { pick }

with test_tabs

test "the required words are shown, marked in the tray, and ticked while they're in the draft" {
  tab = open_tab("/")
  expect tab.texts(css(".plaque .tile")) == ["peerless", "elegant", "midnight"]
  expect tab.texts(css(".tray .required")) == ["elegant", "peerless", "midnight"]
  pick(tab, "O elegant dazzling midnight")
  expect tab.texts(css(".plaque .used")) == ["elegant", "midnight"]
  tab.click("Erase")
  expect tab.texts(css(".plaque .used")) == ["elegant"]
}
