import ./crows { Crow }
import ./speeches { speech_of }

// The first crow wants one title for every boast.
fn after_trying(texts: [Str]) -> Notebook {
  var notes = Notes {}
  for text in texts { notes.record(speech_of(text)) }
  Notebook(Crow.numbered(1).puzzle(), notes)
}

test "a repeated speech is noted once" {
  notebook = after_trying(["O Crow", "O", "O Crow", "Crow"])
  expect notebook.entries.map(entry => entry.outcome) == [:lacking, :unfinished, :interrupted(0)]
}

test "a precedent covers what has been tried, and no more" {
  notebook = after_trying(["O Crow your voice", "O Crow Duchess", "O elegant"])
  expect notebook.precedent(speech_of("O Crow your voice is")) == Precedent { heard: 4 }
  expect notebook.precedent(speech_of("O Crow Duchess your"))
    == Precedent { heard: 2, is_refused: true }
  expect notebook.precedent(speech_of("O Crow Empress")) == Precedent { heard: 2 }
  expect notebook.precedent(speech_of("your voice")) == Precedent {}
}

test "each word is marked by where it falls" {
  expect [0, 1, 2].map(at => Precedent { heard: 1, is_refused: true }.mark(at))
    == [:heard, :refused, :wasted]
  expect [0, 1, 2].map(at => Precedent { heard: 1 }.mark(at)) == [:heard, :untried, :untried]
}

test "a word is only ruled out after the opening that it was refused for" {
  notebook =
    after_trying(["O Crow Duchess", "O elegant your", "O Crow honey is", "O Crow your", "O O"])
  expect notebook.refused_after(speech_of("O Crow")) == [:duchess, :honey]
  expect notebook.refused_after([]) == []
}
