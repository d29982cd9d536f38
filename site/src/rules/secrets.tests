expect not secrets_of(Taste {}).any(secret => secret.is_quirk)

test "quirks come first, and name the words that go together" {
  taste = Taste { treasures: :unnatural, oaths: :shifted_once }
  expect secrets_of(taste).map(secret => secret.is_quirk) == [true, true, false, false, false]
  expect secrets_of(taste)[0].text
    .contains("sweeter → midnight or starlight, darker → starlight or honey")
  expect secrets_of(taste)[1].text.ends_with("(truly → forever, surely → amen, verily → indeed).")
}

test "no difference in taste goes unmentioned" (taste: Taste, other: Taste) {
  neighbors = [
    Taste { ..taste, greeting: other.greeting },
    Taste { ..taste, titles: other.titles },
    Taste { ..taste, comparisons: other.comparisons },
    Taste { ..taste, treasures: other.treasures },
    Taste { ..taste, asides: other.asides },
    Taste { ..taste, oaths: other.oaths },
  ]

  for neighbor in neighbors {
    expect (secrets_of(neighbor) == secrets_of(taste)) == (neighbor == taste)
  }
}
