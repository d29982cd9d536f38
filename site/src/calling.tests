import test_tabs { BrowserTab, css, open_tab, role, wait }
import ./playing {
  call_by, field, make_call, narration, narration_color, open_dare, pick_call, picture, posed, say,
  slot_key, store_notes, win_first_crow,
}
import ./rules/crows { Crow }
import ./rules/dare { Trial }
import ./rules/notebook { Notes }
import ./rules/plain_crow { plain_verdict }
import ./rules/speeches { eighth_win, first_win, speech_of }
import ./rules/taste { Taste }

with test_tabs

fn taste_of(number: Int) -> Taste { Crow.numbered(number).taste }
fn heading(tab: BrowserTab) -> Text { tab.texts(css("#magpie-title")).join("") }

fn wrong_call(right: Verdict) -> Verdict {
  if right == :complete { :unfinished } else { :complete }
}

test "a call that's one word out is wrong, but the dare goes on to the score and her rules" {
  set_time_limit(3m)
  tab = open_dare(8, eighth_win)
  var expected = List<Text>()
  for _ in 0..7 {
    expect tab.count(css(".secrets, .tray, .score")) == 0
    speech = posed(tab)
    right = plain_verdict(taste_of(8), speech)
    if expected.is_empty() and right is :interrupted(at) {
      make_call(tab, :interrupted(at - 1))
      expect narration(tab).contains(" was wrong") and picture(tab) == "Queen Morrigan is offended."
      expected = [
        write(speech),
        "Your call: She’ll cut in at word {at}, “{speech[at - 1].text}”.",
        "Her answer: She cut in at word {at + 1}, “{speech[at].text}”.",
      ]
    } else {
      make_call(tab, right)
      expect narration(tab).contains(" was right")
    }
  }

  expect narration(tab).ends_with("which makes 6 of 7.")
  for _ in 0..2 {
    expect tab.texts(css(".score")) == ["6 of 7"] and tab.count(css(".secrets li")) == 6
    expect tab.count(css(".rounds li")) == 7 and tab.count(css(".feather")) == 0
    expect tab.texts(css(".rounds li:has(.danger) :is(p, small)")) == expected
    expect tab.name_of(css(".wedges")) == "3 of 3 wedges" and tab.count(css(".entry")) == 1
    tab.reload()
  }

  say(tab, "O Crow")
  expect tab.count(css(".entry")) == 2 and tab.texts(css(".score")) == ["6 of 7"]
}

// Every dare gets each of the three answers, so this sees each called rightly and wrongly.
test "a right call is green and a wrong one red, but the fox's own speeches keep their colors" {
  set_time_limit(3m)
  (is_right, color) = each((true, "green"), (false, "red"))
  tab = open_dare(1, first_win)
  expect narration_color(tab) == "plain"
  for round in 0..7 {
    right = plain_verdict(taste_of(1), posed(tab))
    pick_call(tab, if is_right { right } else { wrong_call(right) })
    tab.click("Confirm my call")
    expect narration_color(tab) == "plain"
    tab.click("Skip")
    expect narration_color(tab) == color
    if round == 3 {
      tab.reload()
      expect narration_color(tab) == color
    }
  }

  for (text, own) in [("Crow", "red"), ("O", "plain"), ("O Crow", "green"), (first_win, "green")] {
    say(tab, text)
    expect narration_color(tab) == own
  }
}

test "a fox who's mistaken about one habit gets a call wrong" {
  set_time_limit(4m)
  (number, winning, belief) = each(
    (8, eighth_win, Taste { ..taste_of(8), asides: :free }),
    (8, eighth_win, Taste { ..taste_of(8), greeting: :last }),
    (1, first_win, Taste { ..taste_of(1), titles: :unlimited }),
    (1, first_win, Taste { ..taste_of(1), treasures: :natural }),
  )

  tab = open_dare(number, winning)
  call_by(tab, belief, 7)
  wrong = tab.count(css(".rounds .danger"))
  expect wrong > 0 and tab.texts(css(".score")) == ["{7 - wrong} of 7"]
}

test "the dare keeps clear of what the fox has tried, even a speech that she's still hearing" {
  set_time_limit(3m)
  tab = open_tab("/")
  tried = ["O Crow Duchess", first_win, "O dazzling Crow", "your voice is sweeter than honey"]
  store_notes(tab, 1, Notes { speeches: tried.map(text => speech_of(text)) })
  tab.paste(field, "O Crow Empress ")
  tab.click("Speak")
  tab.click("Accept the dare")
  expect tab.count(css(".entry")) == 5
  for _ in 0..7 {
    text = write(posed(tab))
    expect not tried.has(text)
    expect not text.starts_with("O Crow Duchess") and not text.starts_with("O Crow Empress")
    make_call(tab, :complete)
  }
}

// All that the page says and marks, apart from the recital itself.
fn all_around_the_call(tab: BrowserTab) -> (List<Text>, Int) {
  text = tab.texts(css(".plaque, #magpie-title, .posed, .picked, .rounds, .secrets, aside"))
  (text, tab.count(css(".hers, .success, .danger, .offended, .pleased, .waiting, .singing")))
}

test "a call can be changed until it's confirmed, and nothing tells how it went until she answers" {
  set_time_limit(3m)
  tab = open_dare(1, first_win)
  expect tab.is_disabled("Confirm my call")
  speech = posed(tab)
  right = plain_verdict(taste_of(1), speech)
  is_right = each(true, false)
  pick_call(tab, :interrupted(0))
  pick_call(tab, if is_right { right } else { wrong_call(right) })
  before = all_around_the_call(tab)
  tab.click("Confirm my call")

  var heard = List<Text>()
  while picture(tab) == "Miss Pinfeather preens." {
    expect all_around_the_call(tab) == before
      and narration(tab) == "She closes her eyes and preens…"
    expect tab.count(css("fieldset:disabled")) == 1
    at = tab.count(css(".posed .heard"))
    if at == heard.size { heard += tab.texts(css(".flattery")) }
    wait(100ms)
  }

  expect heard.join(" ") == write(if right is :interrupted(at) { speech[..at + 1] } else { speech })
  expect tab.name_of(css(".rounds [role=img]")) == if is_right { "Right" } else { "Wrong" }
  expect heading(tab) == "The second of seven speeches" and tab.is_disabled("Confirm my call")
}

test "a call that's only picked is forgotten at a reload, and doesn't cost the feather" {
  set_time_limit(3m)
  tab = open_tab("/")
  tab.set_frame_rate(4)
  win_first_crow(tab)
  tab.click("Accept the dare")
  expect narration(tab) == "The magpie clears her throat. How will the crow take this?"
  first = posed(tab)
  pick_call(tab, :unfinished)
  expect tab.texts(css(".picked")) == ["Your call: She’ll wait for more."]

  tab.reload()
  expect heading(tab) == "The first of seven speeches" and posed(tab) == first
  expect tab.is_disabled("Confirm my call")
  expect tab.texts(css(".picked")) == ["Her three words don’t matter here."]
  call_by(tab, taste_of(1), 7)
  expect tab.is_visible("“So it wasn’t luck.” The magpie gives you a feather from her tail.")
}

test "a call stands from when it's confirmed, and two tabs get one call between them" {
  set_time_limit(3m)
  tab = open_dare(1, first_win)
  call_by(tab, taste_of(1), 2)
  other = open_tab("/?crow=1")
  third = posed(tab)
  expect heading(other) == "The third of seven speeches" and posed(other) == third
  expect other.count(css(".tray, .speak")) == 0 and other.is_disabled(css(".entry"))

  right = plain_verdict(taste_of(1), third)
  pick_call(other, right)
  pick_call(tab, wrong_call(right))
  tab.click("Confirm my call")
  tab.reload()
  for it in [tab, other] {
    expect heading(it) == "The fourth of seven speeches" and posed(it) != third
    expect it.name_of(css(".rounds li:first-child [role=img]")) == "Wrong"
    expect it.count(css("input:checked")) == 0 and it.is_disabled("Confirm my call")
  }
}

type StaleMove = speaking | accepting | calling

test "a tab that's behind the times can't speak, accept or call over another's dare" {
  set_time_limit(3m)
  move = each(StaleMove.all)
  tab = open_dare(1, first_win)
  accepted = tab.stored(:unsent, slot_key)
  make_call(tab, :interrupted(0))
  (newest, second) = (tab.stored(:unsent, slot_key), posed(tab))
  if move == :calling {
    tab.store(:unsent, slot_key, accepted)
    pick_call(tab, :complete)
  } else {
    store_notes(tab, 1, Notes { speeches: [speech_of(first_win)] })
    tab.paste(field, "O Crow ")
  }

  tab.store(:unsent, slot_key, newest, is_heard: false)
  tab.click(match move {
    :speaking => "Speak"
    :accepting => "Accept the dare"
    :calling => "Confirm my call"
  })

  expect tab.stored(:unsent, slot_key) == newest and posed(tab) == second
  expect picture(tab) != "Miss Pinfeather preens." and tab.count(css("input:checked")) == 0
}

test "a call counts if the fox leaves for another crow while she's listening" {
  set_time_limit(2m)
  tab = open_dare(1, first_win)
  pick_call(tab, :complete)
  tab.click("Confirm my call")
  tab.click("Next crow")
  say(tab, "O Crow")
  tab.back()
  expect heading(tab) == "The second of seven speeches" and tab.count(css(".rounds li")) == 1
}

test "the fox can give up partway, even while she's listening" {
  set_time_limit(2m)
  tab = open_dare(1, first_win)
  call_by(tab, taste_of(1), 1)
  for control in ["Give up", "Cancel"] { tab.click(control) }
  expect heading(tab) == "The second of seven speeches" and tab.count(css(".secrets")) == 0
  if each(true, false) {
    pick_call(tab, :complete)
    tab.click("Confirm my call")
  }

  for control in ["Give up", "Give up the dare"] { tab.click(control) }
  for _ in 0..2 {
    expect heading(tab) == "You gave up the magpie’s dare" and tab.count(css(".secrets li")) == 4
    expect tab.count(css(".posed, .rounds")) == 0 and tab.count(css(".tray")) == 1
    wait(11s)
    expect picture(tab) == "Miss Pinfeather sings, and has dropped her cheese."
    tab.reload()
  }
}

test "the whole dare can be played by keyboard on a phone, and the focus is never lost" {
  set_time_limit(3m)
  tab = open_tab("/?crow=8")
  tab.resize(390, 800)
  store_notes(tab, 8, Notes { speeches: [speech_of(eighth_win)] })
  wait(2s)
  tab.press_in("Accept the dare", "enter")
  for _ in 0..7 {
    expect tab.is_focused(css(".magpie")) and not tab.overflows_horizontally(css("html"))
    speech = posed(tab)
    for key in ["tab", "tab", "right"] { tab.press(key) }
    expect tab.is_checked(role(:radio, "She’ll cut in at word 2, “{speech[1].text}”"))
    for key in ["left", "left"] { tab.press(key) }
    expect tab.is_checked(role(:radio, "It’s a whole compliment"))
    tab.press("enter")
    expect tab.is_focused("Skip")
    tab.press("enter")
    box = tab.bounding_box(css("#magpie-title"))
    expect box.y >= tab.bounding_box(css(".narration")).height and box.y < 800.0
  }

  expect tab.is_focused(css(".magpie")) and tab.name_of(css(".magpie")).starts_with("You foretold")
  expect not tab.overflows_horizontally(css("html"))
}

test "on a short phone, each speech and then the score come into view, and a tap makes a call" {
  set_time_limit(3m)
  tab = open_tab("/?crow=8")
  tab.resize(390, 520)
  store_notes(tab, 8, Notes { speeches: [speech_of(eighth_win)] })
  wait(2s)
  tab.tap("Accept the dare")
  for round in 0..=7 {
    wait(1s)
    (title, news) = (tab.bounding_box(css("#magpie-title")), tab.bounding_box(css(".narration")))
    expect news.y >= -1.0 and title.y >= news.y + news.height and title.y < 300.0
    if round == 7 { break }
    tab.tap(css(".posed label:first-child input"))
    tab.tap("Confirm my call")
    tab.scroll_by("Skip", 0.0, 200.0)
    tab.press("enter")
  }

  expect tab.texts(css(".score")) == ["0 of 7"]
}

test "a seventh call stands, even if the fox asks to give up while she's listening to it" {
  set_time_limit(2m)
  tab = open_dare(1, first_win)
  call_by(tab, taste_of(1), 6)
  pick_call(tab, plain_verdict(taste_of(1), posed(tab)))
  for control in ["Confirm my call", "Give up"] { tab.click(control) }
  if each(true, false) { tab.click("Give up the dare") } else { wait(11s) }
  expect not tab.is_visible("Give up the dare") and tab.texts(css(".score")) == ["7 of 7"]
}

test "a saved dare goes on with its seven, even if two are cut off at the same opening" {
  set_time_limit(2m)
  speeches = [
    "O Crow Duchess Empress your voice is brighter than honey and",
    "O Crow Duchess Empress your voice is sweeter than honey",
    "O elegant Crow Princess",
    "O dazzling Crow",
    "your gaze is darker than honey",
    "your plumage is",
    "your voice is sweeter than honey O Crow",
  ].map(text => speech_of(text))
  trial = Trial { speeches, calls: [:interrupted(2)] }
  tab = open_tab("/?crow=1")
  store_notes(tab, 1, Notes { speeches: [speech_of(first_win)], dare: :accepted(trial) })
  tab.reload()
  for speech in speeches[1..] {
    expect posed(tab) == speech
    call_by(tab, taste_of(1), 1)
  }

  expect tab.texts(css(".score")) == ["7 of 7"]
}
