// What's kept in the browser between visits.
import json { Json }
import storage
import ./rules/crows { CrowNumber }
import ./rules/notebook { Notes }
import ./rules/words { Word }

data Progress { notes: Map<Int, Notes> = Map() }
Progress is Json

live saved = storage.slot("flatter-a-crow", Progress {})

pub fn notes_on(number: CrowNumber) -> Notes { @saved.value.notes.get(number) else Notes {} }

pub fn record_speech(number: CrowNumber, speech: [Word]) {
  @saved.change(it => it.notes.get_or_insert(number, Notes {}).record(speech))
}

pub fn record_hint(number: CrowNumber) {
  @saved.change(it => it.notes.get_or_insert(number, Notes {}).hints += 1)
}
