// The speech that the fox is putting together, which is edited like a line of text.
import ./words { Word }

// The id tells two tiles with the same word apart while they're dragged about.
pub data Tile { key id: Int, word: Word }

pub type Draft {
  pub readonly tiles: List<Tile> = [],
  // The number of tiles before the caret.
  pub readonly caret: Int = 0,
  // Whether the next word takes the place of the tile just before the caret.
  pub readonly is_replacing: Bool = false,
  next_id: Int = 0,
}
  claim 0 <= @caret <= @tiles.size
  claim if @is_replacing { @caret > 0 }
  // A speech can hold one mumble.
  claim @tiles.count(tile => tile.word == :mumble) <= 1

pub fn Draft.new(speech: [Word] = []) -> Draft {
  var draft = Draft {}
  for word in speech { draft.add(word) }
  draft
}

pub fn Draft.words(self) -> List<Word> { @tiles.map(tile => tile.word) }

// The words that will come before the next one to be added.
pub fn Draft.opening(self) -> List<Word> {
  @words()[..if @is_replacing { @caret - 1 } else { @caret }]
}

// There's room for any word but a second mumble. One that's about to be replaced doesn't count.
pub fn Draft.has_room_for(self, word: Word) -> Bool {
  word != :mumble or not (@opening().has(:mumble) or @words()[@caret..].has(:mumble))
}

pub fn Draft.add(edit self, word: Word) {
  // The word lands just after `opening`, which is the place that the tray strikes out tiles for.
  spec wanted = (old @opening()) + [word] + (old @words()[@caret..])
  claim if wanted.count(it => it == :mumble) <= 1 {
    @words() == wanted
  } else {
    identical(self, old self)
  }

  if not @has_room_for(word) { return }
  if @is_replacing { @erase() }
  @tiles.insert(@caret, Tile { id: @next_id, word })
  @caret += 1
  @next_id += 1
}

// Removes the tile before the caret, if there is one.
pub fn Draft.erase(edit self) { @remove(@caret - 1) }

pub fn Draft.remove(edit self, at: Int) {
  if not (0 <= at < @tiles.size) { return }
  _ = @tiles.remove(at)
  if at < @caret { @caret -= 1 }
  @is_replacing = false
}

// Moves a tile so that `to` others come before it, and puts the caret at the end.
pub fn Draft.move(edit self, id: Int, to: Size) {
  from = @tiles.find_where(tile => tile.id == id) else return
  tile = @tiles.remove(from)
  @tiles.insert(min(to, @tiles.size), tile)
  @place_caret(@tiles.size)
}

// The caret stops at either end.
pub fn Draft.place_caret(edit self, at: Int) {
  @caret = at.clamp(0, @tiles.size)
  @is_replacing = false
}

// An arrow goes to the nearest gap on its side, whether it starts from a gap or from a tile that's
// picked out.
pub fn Draft.step_left(edit self) {
  claim @tiles == old @tiles and not @is_replacing
  claim @caret == if old @is_replacing { (old @opening()).size } else { max(old @caret - 1, 0) }

  @place_caret(@caret - 1)
}

pub fn Draft.step_right(edit self) {
  claim @tiles == old @tiles and not @is_replacing
  claim @caret == min((old @opening()).size + 1, @tiles.size)

  @place_caret(if @is_replacing { @caret } else { @caret + 1 })
}

// Picks out a tile for the next word to replace.
pub fn Draft.select(edit self, at: Int) {
  if not (0 <= at < @tiles.size) { return }
  @caret = at + 1
  @is_replacing = true
}
