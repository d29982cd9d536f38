// Speeches that tests all over the project use.
import ./words { Word }

pub fn speech_of(text: Str) -> List<Word> { words.parse(text) else panic("a typo") }

// These win the first resident and the eighth.
pub const first_win = "O elegant peerless Crow Duchess Empress your gaze is darker than midnight"

pub const eighth_win = "O elegant Crow Princess truly your voice which kings whom poets covet envy "
  + "is sweeter than starlight yet darker than honey amen"
