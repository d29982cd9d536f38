import test_tabs { css, open_tab, wait }
import ./playing { pick, picture, say, start_over, win_first_crow }

with test_tabs

test "the picture shows how she took the speech, until the draft is changed" {
  tab = open_tab("/")
  say(tab, "Crow")
  expect picture(tab) == "Miss Pinfeather is offended." and tab.texts(css(".murmur")) == ["Mmph!"]
  say(tab, "O")
  expect picture(tab) == "Miss Pinfeather waits for more."
  say(tab, "O Crow")
  expect picture(tab) == "Miss Pinfeather is pleased, but keeps her beak shut."
  pick(tab, "your")
  expect picture(tab) == "Miss Pinfeather holds her cheese and eyes the fox."
}

test "she stops singing a second time if another tab starts her over" {
  set_time_limit(2m)
  (tab, other) = (open_tab("/"), open_tab("/"))
  for _ in 0..2 { win_first_crow(tab) }
  start_over(other)
  expect picture(tab) == "Miss Pinfeather holds her cheese and eyes the fox."
}

test "her answer stays in view while the fox studies on a small screen" {
  set_time_limit(2m)
  tab = open_tab("/")
  (width, height) = each((390, 600), (1280, 600))
  tab.resize(width, height)
  win_first_crow(tab)
  wait(2s)
  say(tab, "O Crow")
  wait(1s)
  box = tab.bounding_box(css(".narration"))
  expect box.y >= -1.0 and box.y + box.height <= F64(height)
}
