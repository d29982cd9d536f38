// How much of the cheese the fox gets.
import ./notebook { Entry, Notebook }
import ./secrets { secrets_of }
import ./taste { Taste }

pub const most_wedges = 3

pub data Win { entry: Entry, speeches: Int, wedges: Int }

// How many speeches a sharp fox should need.
pub fn par_for(taste: Taste) -> Int { 4 + 4 * secrets_of(taste).count(secret => secret.is_quirk) }

// Only the speeches up to the first winning one are counted.
pub fn win_in(notebook: Notebook, hints: Int, par: Int) -> Win? {
  spec puzzle = notebook.puzzle
  spec entries = notebook.entries

  // She's won exactly if some speech in the notebook wins, and the win is the first that does.
  claim (result is not none) == any entry in entries { puzzle.is_won_by(entry.speech) }
  claim if result is some(win) {
    1 <= win.speeches <= entries.size
      and win.entry == entries[win.speeches - 1]
      and win.entry.outcome is :won
      and puzzle.is_won_by(win.entry.speech)
      and every earlier in entries[..win.speeches - 1] { not puzzle.is_won_by(earlier.speech) }
  }

  // Any win earns a wedge, a second takes no hints, and a third takes par as well.
  claim if result is some(win) {
    1 <= win.wedges <= 3
      and (win.wedges >= 2) == (hints <= 0)
      and (win.wedges == 3) == (hints <= 0 and win.speeches <= par)
  }

  at = try notebook.entries.find_where(entry => entry.outcome is :won)
  speeches = at + 1
  wedges = if hints > 0 { 1 } else if speeches > par { 2 } else { most_wedges }
  Win { entry: notebook.entries[at], speeches, wedges }
}
