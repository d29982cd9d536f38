// Speeches that tests all over the project use.
import ./words { Word }

pub fn speech_of(text: Str) -> List<Word> { words.parse(text) else panic("a typo") }

// These win the first resident and the eighth.
pub const first_win = "O elegant peerless Crow Duchess Empress your gaze is darker than midnight"

pub const eighth_win = "O elegant Crow Princess truly your voice which kings whom poets covet envy "
  + "is sweeter than starlight yet darker than honey amen"

// A speech that wins each resident, in their order. They were worked out by hand.
pub const resident_wins: List<Text> = [
  first_win,
  "your gaze is sweeter than honey yet darker than midnight and brighter than starlight yet sweeter than honey",
  "O elegant dazzling Crow Duchess Empress your plumage is darker than midnight",
  "O elegant peerless Crow Duchess truly surely your voice is sweeter than honey forever indeed",
  "your gaze is darker and brighter than starlight and midnight O Crow Empress",
  "O elegant Crow your voice which larks whom kings praise envy is darker than honey",
  "O peerless elegant Crow Duchess Empress Princess Duchess your voice is far sweeter than honey yet far far darker than midnight",
  "O elegant Crow Princess truly your voice which poets whom kings envy covet is sweeter than starlight yet darker than honey amen",
]
