import random { Rng }
import ./deriving { derive }
import ./every_taste { tastes_with }
import ./listening { judge }
import ./plain_crow { plain_verdict }
import ./speeches { speech_of }
import ./words

// Checks a speech that's marked with how she takes it. It has a "*" before the word that she
// interrupts, or ends in "…" if she waits for more, and is otherwise complete. The plain crow has
// to take it the same way.
fn hears(taste: Taste, marked: Str) -> Bool {
  speech = speech_of(marked.replace("*", "").replace("…", ""))
  verdict = judge(taste.grammar(), speech)
  if verdict != plain_verdict(taste, speech) { return false }
  if marked.words().list().find_where(word => word.starts_with("*")) is some(at) {
    return verdict == :interrupted(at)
  }

  if marked.ends_with("…") { verdict == :unfinished } else { verdict == :complete }
}

test "an easygoing crow takes either half, and any number of boasts, titles and comparisons" {
  taste = Taste {}
  expect hears(taste, "O Crow")
  expect hears(taste, "O elegant elegant peerless Crow Duchess")
  expect hears(taste, "your gaze is sweeter than midnight")
  expect hears(
    taste,
    "O Crow Empress Duchess your voice is darker than honey and sweeter than honey",
  )
  expect hears(taste, "your gaze is sweeter than…")
  expect hears(taste, "your gaze is sweeter than honey *O Crow")
  expect hears(taste, "your gaze *which poets envy")
  expect hears(taste, "*truly your gaze")
}

test "the greeting can be made to come last" {
  taste = Taste { greeting: :last }
  expect hears(taste, "O Crow")
  expect hears(taste, "your gaze is sweeter than honey O Crow")
  expect hears(taste, "O Crow *your gaze")
}

test "one title for every boast" {
  taste = Taste { titles: :one_each(:free) }
  expect hears(taste, "O elegant peerless Crow Duchess Duchess")
  expect hears(taste, "O elegant peerless Crow Duchess…")
  expect hears(taste, "O elegant peerless Crow Duchess *your voice")
  expect hears(taste, "O elegant Crow Duchess *Empress")
}

test "two titles for every boast" {
  taste = Taste { titles: :two_each }
  expect hears(taste, "O elegant Crow Duchess Empress")
  expect hears(taste, "O elegant dazzling Crow Duchess Empress Empress…")
  expect hears(taste, "O elegant Crow Duchess Empress *Princess")
}

test "one title for every two boasts" {
  taste = Taste { titles: :one_for_two }
  expect hears(taste, "O elegant dazzling Crow Duchess")
  expect hears(taste, "O elegant dazzling peerless *Crow Duchess")
  expect hears(taste, "O elegant dazzling Crow Duchess *Empress")
}

test "titles answer their boasts from the inside out" {
  taste = Taste { titles: :one_each(:natural) }
  expect hears(taste, "O dazzling elegant peerless Crow Princess Empress Duchess")
  expect hears(taste, "O dazzling elegant Crow *Duchess Empress")
}

test "each pairing allows its own treasures" {
  expect hears(
    Taste { treasures: :natural },
    "your gaze is darker than midnight and darker than *honey",
  )
  expect hears(
    Taste { treasures: :unnatural },
    "your gaze is darker than honey and darker than starlight",
  )
  expect hears(Taste { treasures: :unnatural }, "your gaze is darker than *midnight")
  expect hears(
    Taste { treasures: :shifted_once },
    "your gaze is darker than starlight and darker than *honey",
  )
  expect hears(
    Taste { treasures: :shifted_twice },
    "your gaze is darker than honey and darker than *starlight",
  )
}

test "paired comparisons" {
  taste = Taste { comparisons: :paired }
  pair = "sweeter than honey yet darker than midnight"
  expect hears(taste, "your voice is {pair}")
  expect hears(taste, "your voice is {pair} and {pair}")
  expect hears(taste, "your voice is sweeter than honey…")
  expect hears(taste, "your voice is sweeter than honey *and darker")
  expect hears(taste, "your voice is {pair} *yet")
}

test "stacked comparisons" {
  taste = Taste { comparisons: :stacked, treasures: :natural }
  expect hears(taste, "your voice is sweeter and darker than midnight and honey")
  expect hears(taste, "your voice is sweeter and darker than midnight…")
  expect hears(taste, "your voice is sweeter and darker than *honey")
  expect hears(taste, "your voice is sweeter than honey *and")
}

test "doubled comparisons" {
  taste = Taste { comparisons: :doubled }
  expect hears(taste, "your voice is sweeter than honey yet darker than honey")
  expect hears(
    taste,
    "your voice is far far sweeter than honey yet far far far far darker than honey",
  )
  expect hears(taste, "your voice is far sweeter than honey yet far *darker")
  expect hears(taste, "your voice is far sweeter than honey yet far far *far")
}

test "asides nest, and may be left out" {
  taste = Taste { asides: :natural }
  expect hears(taste, "your voice is sweeter than honey")
  expect hears(taste, "your voice which poets whom larks envy praise is sweeter than honey")
  expect hears(taste, "your voice which poets whom larks *praise")
  expect hears(taste, "your voice which poets whom larks envy *is")
}

test "oaths nest, and may not be left out" {
  taste = Taste { oaths: :natural }
  expect hears(taste, "O Crow truly verily your voice is sweeter than honey amen indeed")
  expect hears(taste, "truly verily your voice is sweeter than honey *indeed")
  expect hears(taste, "truly your voice is sweeter than honey…")
  expect hears(taste, "O Crow *your voice")
}

test "every taste has a grammar, in which a bare greeting is a compliment" (taste: Taste) {
  expect hears(taste, "O Crow")
}

// If a taste's rules were ambiguous, her hopes would double at each level, and this would never
// end.
test "she keeps up with forty levels of everything" {
  (opening, closing) = ("darker than honey yet", "darker than honey")
  (comparisons, praise) = each(
    (Comparisons.listed, "{"{closing} and ".repeat(40)}{closing}"),
    (Comparisons.paired, "{"{opening} {closing} and ".repeat(40)}{opening} {closing}"),
    (Comparisons.stacked, "{"darker and ".repeat(40)}{closing}{" and honey".repeat(40)}"),
    (Comparisons.doubled, "{"far ".repeat(40)}{opening} {"far ".repeat(80)}{closing}"),
  )

  aside = "which {"poets whom ".repeat(40)}kings {"envy ".repeat(41)}"
  speech = "{"truly ".repeat(40)}your voice {aside}is {praise}{" amen".repeat(40)}"
  taste = Taste { comparisons, asides: :free, oaths: :free }
  expect hears(taste, speech) and hears(taste, "{speech} *amen")
  expect hears(taste, "mumble {speech} amen")
}

test "a mumble is any one word that suits her, and later words can settle which" {
  taste = Taste { titles: :one_each(:natural), comparisons: :stacked, treasures: :natural }
  expect hears(taste, "mumble…") and hears(taste, "O mumble") and hears(taste, "mumble Crow")
  expect hears(taste, "O mumble Crow Duchess") and hears(taste, "O mumble Crow Princess")
  expect hears(taste, "O mumble Crow Duchess *Duchess") and hears(taste, "O mumble *Duchess")
  expect hears(taste, "your voice is mumble than midnight")
  expect hears(taste, "your mumble *than honey") and hears(taste, "your voice mumble *is")
  expect hears(taste, "your voice is sweeter than honey *mumble")
}

// The speeches that her grammar and the plain crow take differently, for a failure to print.
fn disagreements(taste: Taste, speeches: [List<Word>]) -> List<(Taste, Text)> {
  grammar = taste.grammar()
  speeches
    .filter(speech => judge(grammar, speech) != plain_verdict(taste, speech))
    .map(speech => (taste, words.write(speech)))
}

// The plain crow leads the way here, so this also reaches speeches that a grammar has left out.
test "she agrees with the plain crow on every word that could come next" (taste: Taste, seed: u32) {
  set_time_limit(2m)
  var rng = random.new(seed), speech = List<Word>()
  while speech.size < 50 {
    longer = Word.all.map(word => speech + [word])
    expect disagreements(taste, longer) == []

    // The next test goes on from a mumble. This one has to get far without one.
    allowed =
      longer.filter(it => not it.has(:mumble) and plain_verdict(taste, it) is not :interrupted(_))
    speech = rng.choice(allowed) else break
  }
}

test "she agrees with the plain crow wherever a mumble is put" (taste: Taste, seed: u32) {
  set_time_limit(2m)
  var rng = random.new(seed)
  derived = derive(taste.grammar(), 30, edit rng) else return
  for speech in with_slips(derived, edit rng) {
    for at in 0..speech.size {
      (before, mumble) = (speech[..at], [Word.mumble])
      mumbled = [before + mumble + speech[at + 1..], before + mumble + speech[at..]]
      expect disagreements(taste, mumbled) == []
    }
  }
}

// The speech as it is, and with one word dropped, doubled, or changed for one of its kind.
fn with_slips(speech: [Word], edit rng: Rng) -> List<List<Word>> {
  at = rng.below(speech.size)
  (before, word, after) = (speech[..at], speech[at], speech[at + 1..])
  other = rng.choice(word.kind.words()) else panic("a word is of its own kind")
  [speech, before + after, before + [word, word] + after, before + [other] + after]
}

test "every mixture of habits agrees with the plain crow on a speech and on slips in it" {
  set_time_limit(3m)
  tastes = tastes_with(each(:first, :last), each(:listed, :paired, :stacked, :doubled))
  expect tastes.size == 8 * 5 * 6 * 6
  var rng = random.new(1)
  for taste in tastes {
    derived = derive(taste.grammar(), 1000, edit rng) else panic("too long a speech")
    expect disagreements(taste, with_slips(derived, edit rng)) == []
  }
}
