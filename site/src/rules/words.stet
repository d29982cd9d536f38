// Every word that the fox knows.
import json { Json }

// The tray shows the tiles in groups, one for each kind, in this order.
pub table Kind | label: Str {
  call         | "Calls"
  boast        | "Boasts"
  title        | "Titles"
  charm        | "Charms"
  link         | "Little words"
  comparison   | "Comparisons"
  treasure     | "Treasures"
  stress       | "Stress"
  admirer      | "Admirers"
  passion      | "Passions"
  oath         | "Oaths"
  seal         | "Seals"
  blank        | "Blank"
}

pub table Word | text: Str   | kind: Kind {
  o            | "O"         | :call
  crow         | "Crow"      | :call
  dazzling     | "dazzling"  | :boast
  elegant      | "elegant"   | :boast
  peerless     | "peerless"  | :boast
  duchess      | "Duchess"   | :title
  empress      | "Empress"   | :title
  princess     | "Princess"  | :title
  your         | "your"      | :link
  be           | "is"        | :link
  than         | "than"      | :link
  also         | "and"       | :link
  yet          | "yet"       | :link
  which        | "which"     | :link
  whom         | "whom"      | :link
  voice        | "voice"     | :charm
  plumage      | "plumage"   | :charm
  gaze         | "gaze"      | :charm
  sweeter      | "sweeter"   | :comparison
  darker       | "darker"    | :comparison
  brighter     | "brighter"  | :comparison
  honey        | "honey"     | :treasure
  midnight     | "midnight"  | :treasure
  starlight    | "starlight" | :treasure
  far          | "far"       | :stress
  poets        | "poets"     | :admirer
  kings        | "kings"     | :admirer
  larks        | "larks"     | :admirer
  praise       | "praise"    | :passion
  covet        | "covet"     | :passion
  envy         | "envy"      | :passion
  truly        | "truly"     | :oath
  surely       | "surely"    | :oath
  verily       | "verily"    | :oath
  indeed       | "indeed"    | :seal
  forever      | "forever"   | :seal
  amen         | "amen"      | :seal
  mumble       | "mumble"    | :blank
}

Word is Json

pub fn Kind.words(self) -> List<Word> { Word.all.filter(word => word.kind == self) }

pub fn write(speech: [Word]) -> Text { speech.map(word => word.text).join(" ") }

// The opposite of `write`. Returns none if the text has a word that the fox doesn't know.
pub fn parse(text: Str) -> List<Word>? {
  var speech = List<Word>()
  for part in text.words() {
    speech.push(try Word.all.first_where(word => word.text == part))
  }

  speech
}
