// How much of the cheese the fox gets.
import ./notebook { Entry, Notebook }
import ./secrets { secrets_of }
import ./taste { Taste }

pub const most_wedges = 3

pub data Win { entry: Entry, speeches: Int, wedges: Int }

// How many speeches a sharp fox should need.
pub fn par_for(taste: Taste) -> Int { 4 + 4 * secrets_of(taste).count(secret => secret.is_quirk) }

// Only the speeches up to the first winning one are counted.
pub fn win_in(notebook: Notebook, hints: Int, par: Int) -> Win? {
  at = try notebook.entries.find_where(entry => entry.outcome is :won)
  speeches = at + 1
  wedges = if hints > 0 { 1 } else if speeches > par { 2 } else { most_wedges }
  Win { entry: notebook.entries[at], speeches, wedges }
}
