import random
import ./deriving { derive }
import ./listening { judge }
import ./speeches { speech_of }
import ./taste { Taste }

fn ties(taste: Taste, text: Str) -> List<(Int, Int)> {
  speech = speech_of(text)
  outline = outline_of(taste.grammar(), speech) else panic("not accepted")
  outline.ties.map(tie => (tie.opener, tie.closer)).sorted()
}

test "boasts are tied to titles only as she counts them" {
  expect ties(Taste {}, "O elegant Crow Duchess") == []
  expect ties(Taste { titles: :two_each }, "O elegant Crow Duchess Empress") == [(1, 3), (1, 4)]
  expect ties(Taste { titles: :one_for_two }, "O elegant peerless Crow Duchess") == [(1, 4), (2, 4)]
}

test "nested words are tied from the inside out" {
  text = "truly your gaze which poets whom kings envy covet is darker than honey amen"
  expect ties(Taste { asides: :free, oaths: :free }, text) == [(0, 13), (4, 8), (6, 7), (10, 12)]
}

test "a far is tied to the two that answer it" {
  text = "your gaze is far darker than honey yet far far darker than honey"
  expect ties(Taste { comparisons: :doubled }, text) == [(3, 8), (3, 9), (4, 6), (10, 12)]
}

test "a speech has an outline exactly when she accepts it" (taste: Taste, seed: u16, stray: Word) {
  var rng = random.new(seed)
  grammar = taste.grammar()
  var speech = derive(grammar, 60, edit rng) else return
  expect outline_of(grammar, speech) is not none
  speech[rng.below(speech.size)] = stray
  expect (outline_of(grammar, speech) is not none) == (judge(grammar, speech) == :complete)
}

test "a mumble is tied to nothing, and leaves the rest of the outline as it was" (
  taste: Taste,
  seed: u16,
) {
  var rng = random.new(seed)
  grammar = taste.grammar()
  speech = derive(grammar, 40, edit rng) else return
  clear = outline_of(grammar, speech) else panic("not accepted")
  for at in 0..speech.size {
    untouched = clear.ties.filter(tie => tie.opener != at and tie.closer != at)
    expect outline_of(grammar, speech[..at] + [Word.mumble] + speech[at + 1..])
      == Outline { ..clear, ties: untouched }
  }
}

test "the two that answer a mumbled far aren't tied to each other" {
  text = "your gaze is mumble darker than honey yet far far darker than honey"
  expect ties(Taste { comparisons: :doubled }, text) == [(4, 6), (10, 12)]
}
