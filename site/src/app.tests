import test_tabs { css, open_tab, wait }
import ./playing { crow_name, field, narration }
import ./rules/speeches { first_win }

with test_tabs

test "the first game in README.md goes as it's shown" {
  set_time_limit(2m)
  tab = open_tab("/")
  tab.set_frame_rate(4)
  expect crow_name(tab) == "Miss Pinfeather"
  for (text, answer) in [
    (
      "O Crow",
      "A proper compliment! But she still longs to hear “peerless”, “elegant” and “midnight”.",
    ),
    ("O Crow Duchess", "She cuts you off at word 3, “Duchess”. No ending could save that."),
    ("O elegant Crow", "So far, so good. She leans in and waits for the rest."),
    (
      "O elegant Crow Duchess",
      "A proper compliment! But she still longs to hear “peerless” and “midnight”.",
    ),
    (first_win, "Overcome, she opens her beak to sing, and down comes the cheese."),
  ] {
    if tab.is_enabled("Clear") { tab.click("Clear") }
    tab.type(field, text)
    tab.click("Speak")
    wait(6s)
    expect narration(tab) == answer
  }

  expect tab.texts(css(".reward"))
    == ["You took 5 speeches and no hints, and par was 8. That earns every wedge."]
}

test "random clicking and typing never breaks the page" {
  set_time_limit(3m)
  tab = open_tab("/?crow={each(1, 8, 4242)}")
  tab.set_frame_rate(4)
  tab.run_random_steps(60)
  expect tab.count(css(".scene")) == 1
}
