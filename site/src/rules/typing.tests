const tiles: List<Word> = [:o, :crow, :dazzling, :duchess, :darker]

expect completions("DA", tiles) == [:dazzling, :darker]
expect completions("", tiles) == []
expect read_typed(" o,  da cr du", tiles) == Typed { words: [:o, :dazzling, :crow], rest: "du" }
expect read_typed("o épatant crow ", tiles) == Typed { words: [:o], rest: "épatant crow " }
expect read_typed("honey ", tiles) == Typed { words: [], rest: "honey " }

test "a highlight holds for the letters that it was shown for, and for one word" {
  highlight = Highlight { letters: "d", word: :darker }
  expect read_typed("d d ", tiles, highlight: highlight).words == [:darker, :dazzling]
  expect read_typed("da ", tiles, highlight: highlight).words == [:dazzling]
  expect read_typed("o d ", tiles, highlight: highlight).words == [:o, :dazzling]
}

test "a word that's typed in full is never taken for another" {
  for word in Word.all { expect completions(word.text, Word.all) == [word] }
}

test "“m” is midnight, and a second mumble is left with all that follows it" {
  expect read_typed("m mu m Mum o ", Word.all)
    == Typed { words: [:midnight, :mumble, :midnight], rest: "Mum o " }
  expect read_typed("m mu ", Word.all, highlight: Highlight { letters: "m", word: :mumble })
    == Typed { words: [:mumble], rest: "mu " }
}

const marks = [".", "!", "?", ";", ":", "\"", "“", "”"]

type Piece = mark | space | letter | word | stray

test "wherever a mark of punctuation comes, it acts as a comma does" (pieces: List<Piece>) {
  var text = ""
  for piece in pieces {
    text.add(match piece {
      :mark => ","
      :space => " "
      :letter => "d"
      :word => "Crow"
      :stray => "#"
    })
  }

  for mark in marks {
    expect read_typed(text.replace(",", mark), tiles) == read_typed(text, tiles)
  }
}

test "any other stray character is refused, and stays in the field" {
  for stray in `#$%&'()*+-/<=>@[\]^_{|}~0é‘’«»…—`.chars {
    expect read_typed("O Crow{stray} ", tiles) == Typed { words: [:o], rest: "Crow{stray} " }
  }
}

test "a tab or a no-break space is a stray character, but a tab before a word is passed over" {
  for stray in ["\t", "\u{a0}"] {
    expect unknown_word("O{stray}Crow", tiles) == "O{stray}Crow"
    expect completions(letters_in("Crow{stray}"), tiles) == []
  }

  expect read_typed("O \tCrow ", tiles) == Typed { words: [:o, :crow], rest: "" }
}
