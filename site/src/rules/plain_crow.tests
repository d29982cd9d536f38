// A second statement of what each taste means, for the tests to compare the grammars with. It
// follows the wren's sentences, by counting words and remembering what's been opened. Keep it apart
// from the real rules: it has no grammar, and has its own lists of words and of their partners.
import ./listening { Verdict }
import ./taste { Pairing, Taste }
import ./words { Word }

pub const boasts: List<Word> = [:dazzling, :elegant, :peerless]
pub const titles: List<Word> = [:duchess, :empress, :princess]
const charms: List<Word> = [:voice, :plumage, :gaze]
pub const comparisons: List<Word> = [:sweeter, :darker, :brighter]
pub const treasures: List<Word> = [:honey, :midnight, :starlight]
pub const admirers: List<Word> = [:poets, :kings, :larks]
pub const passions: List<Word> = [:praise, :covet, :envy]
pub const oaths: List<Word> = [:truly, :surely, :verily]
pub const seals: List<Word> = [:indeed, :forever, :amen]

// Whether a closer answers an opener, going by their places in those lists.
pub fn suits(pairing: Pairing, opener: Int, closer: Int) -> Bool {
  match pairing {
    :free => true
    :natural => opener == closer
    :unnatural => opener != closer
    :shifted_once => (opener, closer) is (0, 1) | (1, 2) | (2, 0)
    :shifted_twice => (opener, closer) is (0, 2) | (1, 0) | (2, 1)
  }
}

// She tries every word in a mumble's place, and goes by the one that suits her best.
pub fn plain_verdict(taste: Taste, speech: [Word]) -> Verdict {
  at = speech.find(:mumble) else return verdict_on_clear_words(taste, speech)
  Word.all
      .filter(word => word != :mumble)
      .map(word => plain_verdict(taste, speech[..at] + [word] + speech[at + 1..]))
      .max_by(verdict => match verdict {
        :interrupted(stop) => (0, Int(stop))
        :unfinished => (1, 0)
        :complete => (2, 0)
      })
    else panic("there are other words")
}

fn verdict_on_clear_words(taste: Taste, speech: [Word]) -> Verdict {
  var ear = Ear { taste, speech }
  ear.whole_speech() catch Stuck(_) {
    return if ear.at == speech.size { :unfinished } else { :interrupted(ear.at) }
  }

  if ear.at == speech.size { :complete } else { :interrupted(ear.at) }
}

type Ear { taste: Taste, speech: [Word], at: Size = 0 }

// She needed a word, and got another or none.
type Stuck {}

fn Ear.whole_speech(edit self) {
  starts_with_greeting = @is_next(:o)
  if starts_with_greeting { @greeting() } else { @sworn_remark() }

  if @at == @speech.size { return }
  if starts_with_greeting and @taste.greeting == :first { @sworn_remark() }
  if not starts_with_greeting and @taste.greeting == :last { @greeting() }
}

fn Ear.greeting(edit self) {
  @need(:o)
  said = @run_of(boasts)
  if @taste.titles == :one_for_two and said.size % 2 == 1 { fail Stuck {} }
  @need(:crow)
  match @taste.titles {
    :unlimited => _ = @run_of(titles)
    :one_each(pairing) => @mirror(said, titles, pairing)
    :two_each => for _ in 0..said.size * 2 { _ = @need_any(titles) }
    :one_for_two => for _ in 0..said.size / 2 { _ = @need_any(titles) }
  }
}

fn Ear.sworn_remark(edit self) {
  if @taste.oaths is some(pairing) {
    said = @run_of(oaths)
    if said.is_empty() { fail Stuck {} }
    @remark()
    @mirror(said, seals, pairing)
  } else {
    @remark()
  }
}

fn Ear.remark(edit self) {
  @need(:your)
  _ = @need_any(charms)
  if @taste.asides is some(pairing) and @skip(:which) {
    said = @joined(admirers, :whom)
    @mirror(said, passions, pairing)
  }

  @need(:be)
  match @taste.comparisons {
    :listed => loop {
      @comparison()
      if not @skip(:also) { break }
    }
    :paired => loop {
      @comparison()
      @need(:yet)
      @comparison()
      if not @skip(:also) { break }
    }
    :stacked => {
      said = @joined(comparisons, :also)
      @need(:than)
      for depth, opener in reverse said {
        @mirror([opener], treasures, @taste.treasures)
        if depth > 0 { @need(:also) }
      }
    }
    :doubled => {
      stress = @run_of([:far]).size
      @comparison()
      @need(:yet)
      for _ in 0..stress * 2 { @need(:far) }
      @comparison()
    }
  }
}

fn Ear.comparison(edit self) {
  opener = @need_any(comparisons)
  @need(:than)
  @mirror([opener], treasures, @taste.treasures)
}

// Hears a closer for each opener, starting with the last.
fn Ear.mirror(edit self, openers: [Int], closers: [Word], pairing: Pairing) {
  for opener in reverse openers {
    closer = @next_among(closers) else fail Stuck {}
    if not suits(pairing, opener, closer) { fail Stuck {} }
    @at += 1
  }
}

// Hears one or more of these words with a link between them, and gives their places in the list.
fn Ear.joined(edit self, words: [Word], link: Word) -> List<Int> {
  var places: List<Int> = [@need_any(words)]
  while @skip(link) { places.push(@need_any(words)) }
  places
}

// Hears as many of these words as come, and gives their places in the list.
fn Ear.run_of(edit self, words: [Word]) -> List<Int> {
  var places = List<Int>()
  while @next_among(words) is some(place) {
    places.push(place)
    @at += 1
  }

  places
}

fn Ear.need_any(edit self, words: [Word]) -> Int {
  place = @next_among(words) else fail Stuck {}
  @at += 1
  place
}

fn Ear.need(edit self, word: Word) {
  if not @skip(word) { fail Stuck {} }
}

fn Ear.skip(edit self, word: Word) -> Bool {
  if not @is_next(word) { return false }
  @at += 1
  true
}

fn Ear.is_next(self, word: Word) -> Bool { @speech.get(@at) == word }
fn Ear.next_among(self, words: [Word]) -> Int? { words.find(try @speech.get(@at)) }
