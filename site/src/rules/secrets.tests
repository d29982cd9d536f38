import ./plain_crow
import ./words { Word }

expect not secrets_of(Taste {}).any(secret => secret.is_quirk)

test "quirks come first, and name the words that go together" {
  taste = Taste { treasures: :unnatural, oaths: :shifted_once }
  expect secrets_of(taste).map(secret => secret.is_quirk) == [true, true, false, false, false]
  expect secrets_of(taste)[0].text
    .contains("sweeter → midnight or starlight, darker → starlight or honey")
  expect secrets_of(taste)[1].text.ends_with("(truly → forever, surely → amen, verily → indeed).")
}

test "no difference in taste goes unmentioned" (taste: Taste, other: Taste) {
  neighbors = [
    Taste { ..taste, greeting: other.greeting },
    Taste { ..taste, titles: other.titles },
    Taste { ..taste, comparisons: other.comparisons },
    Taste { ..taste, treasures: other.treasures },
    Taste { ..taste, asides: other.asides },
    Taste { ..taste, oaths: other.oaths },
  ]

  for neighbor in neighbors {
    expect (secrets_of(neighbor) == secrets_of(taste)) == (neighbor == taste)
  }
}

test "each habit is described as taste.tests finds it to be" {
  (taste, gist) = each(
    (Taste { greeting: :last }, "with the greeting last"),
    (Taste { titles: :two_each }, "two titles for every boast"),
    (Taste { titles: :one_for_two }, "one title for every two boasts"),
    (Taste { titles: :one_each(:natural) }, "in mirror order (dazzling → Duchess"),
    (Taste { comparisons: :paired }, "come in pairs"),
    (Taste { comparisons: :stacked }, "share one “than”"),
    (Taste { comparisons: :doubled }, "calls for two before the second"),
    (Taste { asides: :natural }, "in mirror order (poets → praise"),
  )

  expect secrets_of(taste)[0].text.contains(gist)
}

// The partners that the wren gives for an opener, as in "sweeter → midnight or starlight".
fn partners_told(taste: Taste, opener: Word) -> Text? {
  told = secrets_of(taste).map(secret => secret.text).join(" ")
  (_, after) = told.cut_text("{opener.text} → ")
  (try after).cut(')').0.cut(',').0
}

test "the hints pair words as the plain crow does, unless any pair will do" (taste: Taste) {
  titles = if taste.titles is :one_each(pairing) { pairing } else { Pairing.free }
  habits = [
    (titles, plain_crow.boasts, plain_crow.titles),
    (taste.treasures, plain_crow.comparisons, plain_crow.treasures),
    (taste.asides else :free, plain_crow.admirers, plain_crow.passions),
    (taste.oaths else :free, plain_crow.oaths, plain_crow.seals),
  ]

  for (pairing, openers, closers) in habits {
    for opener_place, opener in openers {
      partners = partners_told(taste, opener)
      for closer_place, closer in closers {
        is_allowed = partners?.contains(closer.text) else true
        expect is_allowed == plain_crow.suits(pairing, opener_place, closer_place)
      }
    }
  }
}
