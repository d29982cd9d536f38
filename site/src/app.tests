import test_tabs { css, open_tab }

with test_tabs

test "random clicking and typing never breaks the page" {
  set_time_limit(3m)
  tab = open_tab("/?crow={each(1, 8, 4242)}")
  tab.set_frame_rate(4)
  tab.run_random_steps(60)
  expect tab.count(css(".scene")) == 1
}
