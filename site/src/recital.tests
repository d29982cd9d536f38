import test_tabs { BrowserTab, css, open_tab, wait }
import ./playing {
  draft, draft_and_field, field, go_to, narration, notebook_lines, pick, picture, say,
}
import ./rules/speeches { first_win }

with test_tabs

test "she preens word by word, and nothing gives away the interruption before it comes" {
  tab = open_tab("/")
  pick(tab, "O Crow Duchess your")
  tab.click("Speak")
  wait(200ms)
  for said, word in ["O", "Crow", "Duchess"] {
    expect tab.texts(css(".flattery")) == [word] and tab.texts(css(".saying")) == [word]
    expect picture(tab) == "Miss Pinfeather preens."
    expect tab.count(css(".heard")) == said and tab.count(css(".entry, .refused")) == 0
    wait(new_word_time)
  }

  expect picture(tab) == "Miss Pinfeather is offended."
  expect tab.count(css(".flattery")) == 0 and tab.count(css(".entry")) == 1
}

test "the fox hurries through an opening that she has heard before" {
  tab = open_tab("/")
  say(tab, "O Crow your")
  pick(tab, "voice")
  tab.click("Speak")
  wait(400ms)
  expect tab.texts(css(".flattery")) == ["voice"]
}

test "a recital can be skipped" {
  tab = open_tab("/")
  pick(tab, "O Crow your voice")
  tab.click("Speak")
  tab.click("Skip")
  for _ in 0..2 {
    expect picture(tab) == "Miss Pinfeather waits for more."
    wait(1s)
  }
}

test "editing during a recital ends it, and her answer doesn't land on the new draft" {
  tab = open_tab("/")
  pick(tab, "O Crow Duchess")
  tab.click("Speak")
  tab.click("Clear")
  pick(tab, "your voice is")
  wait(5s)
  pick(tab, "sweeter")
  expect draft(tab) == "your voice is sweeter"
  expect tab.texts(css(".entry .words")) == ["O Crow Duchess"]
}

test "typing a letter ends a recital too, and her answer picks out no tile" {
  tab = open_tab("/")
  begin_speech(tab, "O Crow Duchess your")
  tab.type(field, "d")
  wait(3s)
  expect draft_and_field(tab) == ("O Crow Duchess your", "d") and tab.count(css(".selected")) == 0
  expect notebook_lines(tab) == ["O Crow Duchess", "Cut off"]
  expect narration(tab) == "You’ve begun this way before, and she stopped you at “Duchess”."
}

test "a speech counts even if the page is reloaded halfway through" {
  tab = open_tab("/")
  pick(tab, "O Crow")
  tab.click("Speak")
  tab.reload()
  expect tab.texts(css(".entry .words")) == ["O Crow"]
}

fn begin_speech(tab: BrowserTab, text: Str) {
  tab.paste(field, "{text} ")
  tab.click("Speak")
}

// The first crow's wedges in the list of crows, and whether she has her cheese there.
fn first_portrait(tab: BrowserTab) -> (Text, Bool) {
  wedges = tab.name_of(css(".residents li:first-child .wedges"))
  (wedges, tab.count(css(".residents li:first-child .portrait > g:not(.crow)")) == 1)
}

test "the list of crows shows her as she was until she answers" {
  tab = open_tab("/")
  tab.set_frame_rate(4)
  begin_speech(tab, first_win)
  tab.click("Crows")
  expect first_portrait(tab) == ("0 of 3 wedges", true)
  wait(6s)
  expect first_portrait(tab) == ("3 of 3 wedges", false)
}

// All that the page says, and all that it marks, apart from the recital itself.
fn all_around_the_speech(tab: BrowserTab) -> (List<Text>, Int) {
  text = tab.texts(css(".masthead, .plaque, .speech-line, .tray, aside, .victory, dialog"))
  marks = tab.count(css(".refused, .wasted, .selected, .missed, .offended, .pleased, .singing"))
  (text, marks)
}

test "whatever her answer will be, nothing in the tab changes with it until she gives it" {
  set_time_limit(3m)
  text = each(first_win, "O Crow Duchess", "O elegant", "O Crow")
  tab = open_tab("/")
  tab.set_frame_rate(4)
  tab.paste(field, "{text} ")
  tab.click("Crows")
  before = all_around_the_speech(tab)
  tab.click("Close")
  tab.click("Speak")
  tab.click("Crows")
  for _ in text.words() {
    expect picture(tab) == "Miss Pinfeather preens." and all_around_the_speech(tab) == before
    wait(new_word_time)
  }

  expect all_around_the_speech(tab) != before
}

type Ending = skipping | editing | reloading | leaving | coming_back

test "a win counts from its first word, and shows as soon as she's no longer listening" {
  set_time_limit(3m)
  ending = each(Ending.all)
  (other, tab) = (open_tab("/?crow=1"), open_tab("/?crow=1"))
  begin_speech(tab, first_win)
  expect other.is_visible("The Cheddar is yours!")
  match ending {
    :skipping => tab.click("Skip")
    :editing => tab.click("Erase")
    :reloading => tab.reload()
    :leaving | :coming_back => {
      go_to(tab, "Mrs. Twopenny")
      if ending == :coming_back { tab.back() }
    }
  }

  expect tab.is_visible("The Cheddar is yours!") == (ending != :leaving)
  tab.click("Crows")
  expect first_portrait(tab) == ("3 of 3 wedges", false)
}

test "a speech that's left halfway doesn't reach the next crow" {
  tab = open_tab("/")
  pick(tab, "O Crow Duchess")
  tab.click("Speak")
  go_to(tab, "Mrs. Twopenny")
  wait(3s)
  expect narration(tab).starts_with("She’ll listen") and tab.count(css(".entry")) == 0
  tab.back()
  expect tab.texts(css(".entry del")) == ["Duchess"]
}

test "the end of a speech that was left halfway doesn't give away the next crow's answer" {
  tab = open_tab("/?crow=2")
  tab.set_frame_rate(4)
  begin_speech(tab, "O Crow")
  go_to(tab, "Miss Pinfeather")
  begin_speech(tab, first_win)
  tab.click("Crows")
  wait(3s)
  expect first_portrait(tab) == ("0 of 3 wedges", true)
}
