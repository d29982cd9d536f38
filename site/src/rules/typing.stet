// What the text in the field means: which tiles its words become, what's left over, and why.
import ./draft { Draft }
import ./words { Word }

const punctuation = [",", ".", "!", "?", ";", ":", "\"", "“", "”"]
const space = ascii_set(" ")

fn with_marks_as_spaces(text: Str) -> Text {
  var spaced: Text = text
  for mark in punctuation { spaced = spaced.replace(mark, " ") }
  spaced
}

// Whether typing or pasting this finishes a word. Spaces that were already in the field don't.
pub fn finishes_word(entered: Str) -> Bool { with_marks_as_spaces(entered).has(' ') }

// The tiles that start with these letters, in either case.
fn completions(letters: Str, tiles: [Word]) -> List<Word> {
  if letters.is_empty() { return [] }
  tiles.filter(word => word.text.lower_ascii().starts_with(letters.lower_ascii()))
}

// The suggestion that's highlighted for the letters in the field.
pub data Highlight { letters: Text, word: Word }

// Why a word can't become a tile.
pub type Snag = no_tile(letters: Text) | second_mumble

// The words that go into the speech, and the text that stays in the field.
pub data Taken { words: List<Word>, rest: Text }

// How the text ends.
type Tail =
  // Every word has a space or a mark after it.
  | finished
  // The last word has neither yet.
  | begun(letters: Text)
  // `rest` has the first word that can't become a tile, and all that follows it.
  | stuck(snag: Snag, rest: Text)

pub type FieldReading {
  text: Text,
  // A tile for each word, up to any that's stuck.
  words: List<Word> = [],
  tail: Tail = :finished,
  // The tiles that could finish the last word, if it's begun or is alone in the field.
  finishers: List<Word> = [],
  // Only a word that's alone gets suggestions.
  pub readonly suggestions: List<Word> = [],
}

// Each word becomes the first tile that it could be, or else the highlight, if it's the first word
// and has no new letters. The words are tried on the draft, which says whether they have room.
pub fn FieldReading.new(
  text: Str,
  tiles: [Word],
  take draft: Draft,
  highlight: Highlight? = none,
) -> FieldReading {
  spaced = with_marks_as_spaces(text)
  whole = without_spaces_around(text)
  var reading = FieldReading { text }, rest: Str = spaced.trim_start()
  while not rest.is_empty() {
    (letters, after) = rest.cut(' ')
    matches = completions(letters, tiles)
    highlighted = if reading.words.is_empty() { highlight?.word_for(letters) } else { none }
    word = highlighted else matches.first_where(it => draft.has_room_for(it)) else {
      snag: Snag = if matches.is_empty() { :no_tile(letters) } else { :second_mumble }
      reading.tail = :stuck(snag, rest)
      break
    }

    is_alone = letters == whole
    if is_alone or after is none {
      reading.finishers = matches.filter(it => draft.has_room_for(it))
    }

    if is_alone { reading.suggestions = reading.finishers }
    if after is none { reading.tail = :begun(letters) }
    reading.words.push(word)
    draft.add(word)
    rest = (after else "").trim_start()
  }

  reading
}

fn Highlight.word_for(self, letters: Str) -> Word? {
  if @letters.starts_with(letters) { @word } else { none }
}

// A word that's being corrected may have spaces around it.
fn without_spaces_around(text: Str) -> Str { text.trim_start().trim_end_chars(space) }

pub fn FieldReading.snag(self) -> Snag? {
  if @tail is :stuck(snag, _) { snag } else { none }
}

pub fn FieldReading.highlight(self, at: Int) -> Highlight {
  Highlight { letters: without_spaces_around(@text), word: @suggestions[at] }
}

// Whether a click on this tile would put it at the caret, and not after some of the field's words.
pub fn FieldReading.lands_at_caret(self, tile: Word) -> Bool {
  @words.is_empty() or @suggestions.has(tile)
}

// A space or a mark takes every word but one that's still being typed.
pub fn FieldReading.take_finished(self) -> Taken {
  match @tail {
    :finished => Taken { words: @words, rest: "" }
    :begun(letters) => Taken { words: @all_but_last(), rest: letters }
    :stuck(_, rest) => Taken { words: @words, rest }
  }
}

// Speak finishes the last word too, as a space at the end would. Returns none if the field is to be
// left alone, because it's empty or is stuck at its first word.
pub fn FieldReading.take_all(self) -> Taken? {
  match @tail {
    _ if @text.is_empty() => none
    :stuck(_, _) if @words.is_empty() => none
    :stuck(_, rest) => Taken { words: @words, rest: "{rest} " }
    :finished | :begun(_) => Taken { words: @words, rest: "" }
  }
}

// A tile that's clicked finishes the last word if it can, and otherwise comes after the words.
pub fn FieldReading.take_with(self, tile: Word) -> Taken {
  match @tail {
    :stuck(_, _) if @words.is_empty() => Taken { words: [tile], rest: @text }
    :stuck(_, rest) => Taken { words: @words + [tile], rest }
    _ if @finishers.has(tile) => Taken { words: @all_but_last() + [tile], rest: "" }
    else => Taken { words: @words + [tile], rest: "" }
  }
}

fn FieldReading.all_but_last(self) -> [Word] { @words[..@words.size - 1] }
