import test_tabs { BrowserTab, css, open_tab }
import ./playing { picture, say, store_notes, win_first_crow }
import ./rules/notebook { Notes }
import ./rules/speeches { first_win, speech_of }

with test_tabs

test "the wren tells one secret at a time, and a reload doesn't take it back" {
  tab = open_tab("/")
  expect tab.count(css(".told p")) == 0
  tab.click("Ask for a hint")
  tab.reload()
  expect tab.texts(css(".told p"))
    == ["Boasts go before “Crow” and titles after, one title for every boast."]
}

test "her last hint is a speech that wins" {
  tab = open_tab("/")
  for _ in 0..4 { tab.click("Ask for a hint") }
  tab.click("Show an answer")
  expect tab.count(css(".gossip button")) == 0
  answer = tab.texts(css(".told p"))[4]
  say(tab, answer.replace("She once fell for “", "").replace("”.", ""))
  expect picture(tab) == "Miss Pinfeather sings, and has dropped her cheese."
}

fn beside_wren(tab: BrowserTab) -> Text { tab.texts(css(".gossip small")).join("") }

test "the line beside the wren gives her price, and says when she has no more to tell" {
  tab = open_tab("/")
  expect beside_wren(tab) == "The wren knows her rules, but will want most of the cheese."
  for _ in 0..4 {
    tab.click("Ask for a hint")
    expect beside_wren(tab) == "You’ve paid her price. The rest is free."
  }

  tab.click("Show an answer")
  expect beside_wren(tab) == "That’s all she knows."
  win_first_crow(tab)
  expect beside_wren(tab) == "The cheese is won, so she has no more to tell."
}

test "no hint can be bought in the middle of a speech" {
  tab = open_tab("/")
  tab.click("O")
  expect tab.is_enabled("Ask for a hint")
  tab.click("Speak")
  expect tab.is_disabled("Ask for a hint")
}

test "a tab that hasn't heard of the win can't buy a hint that would cost it wedges" {
  tab = open_tab("/")
  store_notes(tab, 1, Notes { speeches: [speech_of(first_win)] }, is_heard: false)
  tab.click("Ask for a hint")
  expect tab.name_of(css(".wedges")) == "3 of 3 wedges" and tab.count(css(".told p")) == 0
}

test "after a win, what the wren told can still be read, but she tells no more" {
  tab = open_tab("/")
  tab.click("Ask for a hint")
  win_first_crow(tab)
  expect tab.texts(css(".told p"))
    == ["Boasts go before “Crow” and titles after, one title for every boast."]
  expect tab.count(css(".gossip button")) == 0
}
