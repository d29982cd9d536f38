// Turns typed letters into tiles.
import ./words { Word }

const punctuation = [",", ".", "!", "?", ";", ":", "\"", "“", "”"]
const space = ascii_set(" ")

fn with_marks_as_spaces(text: Str) -> Text {
  var spaced: Text = text
  for mark in punctuation { spaced = spaced.replace(mark, " ") }
  spaced
}

// Whether typing or pasting this finishes a word. Spaces that were already in the field don't.
pub fn finishes_word(entered: Str) -> Bool { with_marks_as_spaces(entered).has(' ') }

// A word that's being corrected may have spaces around it.
pub fn letters_in(text: Str) -> Str { text.trim_start().trim_end_chars(space) }

// The tiles that start with these letters, in either case.
pub fn completions(letters: Str, tiles: [Word]) -> List<Word> {
  if letters.is_empty() { return [] }
  tiles.filter(word => word.text.lower_ascii().starts_with(letters.lower_ascii()))
}

// The suggestion that's highlighted for the letters in the field.
pub data Highlight { letters: Text, word: Word }

pub data Typed { words: List<Word>, rest: Text }

// A space or punctuation finishes a word. The first takes the highlight, unless it has new letters,
// and any other becomes the first tile that it could be. `rest` has the word that's still being
// typed, or else everything from the first word that has no tile. A mumble uses up its tile.
pub fn read_typed(text: Str, tiles: [Word], highlight: Highlight? = none) -> Typed {
  spaced = with_marks_as_spaces(text)
  var words = List<Word>(), rest: Str = spaced.trim_start()
  while rest.cut(' ') is (letters, some(after)) {
    if words.is_empty() and highlight is some(seen) and seen.letters.starts_with(letters) {
      words.push(seen.word)
    } else {
      choices = completions(letters, tiles)
      words.push(choices.first_where(word => word != :mumble or not words.has(:mumble)) else break)
    }

    rest = after.trim_start()
  }

  Typed { words, rest }
}

// The first word that would be left in the field if this text were finished.
pub fn unknown_word(text: Str, tiles: [Word]) -> Text? {
  left = read_typed("{text} ", tiles).rest
  (letters, _) = left.cut(' ')
  if letters.is_empty() { none } else { letters }
}
