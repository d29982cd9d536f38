import ./speeches { speech_of }

const tiles: List<Word> = [:o, :crow, :dazzling, :duchess, :darker]

fn reading_of(text: Str, speech: [Word] = []) -> FieldReading {
  FieldReading(text, tiles + [Word.mumble], Draft(speech))
}

// What a space or a mark takes from this text, when the speech is empty.
fn typing(text: Str, choices: [Word], highlight: Highlight? = none) -> Taken {
  FieldReading(text, choices, Draft(), highlight: highlight).take_finished()
}

expect completions("DA", tiles) == [:dazzling, :darker]
expect completions("", tiles) == []
expect typing(" o,  da cr du", tiles) == Taken { words: [:o, :dazzling, :crow], rest: "du" }
expect typing("o épatant crow ", tiles) == Taken { words: [:o], rest: "épatant crow " }
expect typing("honey ", tiles) == Taken { words: [], rest: "honey " }

test "a highlight holds for the letters that it was shown for, and for one word" {
  highlight = Highlight { letters: "d", word: :darker }
  expect typing("d d ", tiles, highlight: highlight).words == [:darker, :dazzling]
  expect typing("da ", tiles, highlight: highlight).words == [:dazzling]
  expect typing("o d ", tiles, highlight: highlight).words == [:o, :dazzling]
}

test "a word that's typed in full is never taken for another" {
  for word in Word.all { expect completions(word.text, Word.all) == [word] }
}

test "“m” is midnight, and a second mumble is left with all that follows it" {
  expect typing("m mu m Mum o ", Word.all)
    == Taken { words: [:midnight, :mumble, :midnight], rest: "Mum o " }
  expect typing("m mu ", Word.all, highlight: Highlight { letters: "m", word: :mumble })
    == Taken { words: [:mumble], rest: "mu " }
}

test "the first word that's stuck comes with its reason" {
  expect reading_of("o x y ").snag() == :no_tile("x") and reading_of("o cr").snag() is none
  expect reading_of("mu mu x").snag() == :second_mumble
  expect reading_of("mu", speech: [:mumble]).snag() == :second_mumble
}

test "only a word that's alone gets suggestions, whatever spaces are around it" {
  expect reading_of(" da  ").suggestions == [:dazzling, :darker]
  for text in ["", "o da", "da,", ",da", "da \t"] { expect reading_of(text).suggestions == [] }
}

test "Speak takes the last word too, and leaves text alone if none of it can be taken" {
  expect reading_of("o du").take_all() == Taken { words: [:o, :duchess], rest: "" }
  expect reading_of("o x").take_all() == Taken { words: [:o], rest: "x " }
  expect reading_of(" ").take_all() == Taken { words: [], rest: "" }
  expect reading_of(" x o").take_all() is none and reading_of("").take_all() is none
}

test "a tile finishes a word that's begun or alone, and comes after any other" {
  for (text, written, rest) in [
    ("o d", "O darker", ""),
    ("d ", "darker", ""),
    ("o d ", "O dazzling darker", ""),
    ("o cr", "O Crow darker", ""),
    ("o x d", "O darker", "x d"),
    (" x d", "darker", " x d"),
  ] {
    expect reading_of(text).take_with(:darker) == Taken { words: speech_of(written), rest }
  }
}

const marks = [".", "!", "?", ";", ":", "\"", "“", "”"]

type Piece = mark | space | letter | word | stray

test "wherever a mark of punctuation comes, it acts as a comma does" (pieces: List<Piece>) {
  var text = ""
  for piece in pieces {
    text.add(match piece {
      :mark => ","
      :space => " "
      :letter => "d"
      :word => "Crow"
      :stray => "#"
    })
  }

  for mark in marks {
    expect typing(text.replace(",", mark), tiles) == typing(text, tiles)
  }
}

test "any other stray character is refused, and stays in the field" {
  for stray in `#$%&'()*+-/<=>@[\]^_{|}~0é‘’«»…—`.chars {
    expect typing("O Crow{stray} ", tiles) == Taken { words: [:o], rest: "Crow{stray} " }
  }
}

test "a tab or a no-break space is a stray character, but a tab before a word is passed over" {
  for stray in ["\t", "\u{a0}"] {
    expect reading_of("O{stray}Crow").snag() == :no_tile("O{stray}Crow")
    expect reading_of("Crow{stray}").suggestions == []
  }

  expect typing("O \tCrow ", tiles) == Taken { words: [:o, :crow], rest: "" }
}
