// A crow's private views on praise, and the grammar that they amount to.
import ./grammar { Grammar, Phrase, Rule, Symbol }
import ./words { Kind, Word }

// Words that open something come in threes, and so do those that close it. Each opener has a
// natural partner in the same place of its three, as "sweeter" has "honey". A pairing says which
// closers she'll take.
pub type Pairing = free | natural | unnatural | shifted_once | shifted_twice

pub type Titles = unlimited | one_each(Pairing) | two_each | one_for_two
pub type Comparisons = listed | paired | stacked | doubled
pub type Greeting = first | last

pub data Taste {
  greeting: Greeting = :first,
  titles: Titles = :unlimited,
  comparisons: Comparisons = :listed,
  treasures: Pairing = :free,
  asides: Pairing? = none,
  oaths: Pairing? = none,
}

pub data Match { opener: Word, closers: List<Word> }

pub fn Pairing.matches(self, openers: Kind, closers: Kind) -> List<Match> {
  var matches = List<Match>()
  for place, opener in openers.words() {
    matches.push(Match {
      opener,
      closers: @shifts().map(shift => closers.words()[(place + shift) % 3]),
    })
  }

  matches
}

fn Pairing.shifts(self) -> List<Int> {
  match self {
    :free => [0, 1, 2]
    :natural => [0]
    :unnatural => [1, 2]
    :shifted_once => [1]
    :shifted_twice => [2]
  }
}

pub fn Taste.grammar(self) -> Grammar {
  rules = speech_rules(@greeting)
    + honors_rules(@titles)
    + vow_rules(@oaths)
    + remark_rules(@asides)
    + comparisons_rules(@comparisons, @treasures)
    + comparison_rules(@treasures)
  Grammar.of(rules) else panic("a taste has a phrase that can't be finished")
}

// Either half of a speech can stand alone, so that the fox can try out one at a time.
fn speech_rules(greeting: Greeting) -> List<Rule> {
  (front, back) = match greeting {
    :first => (Phrase.greeting, Phrase.vow)
    :last => (Phrase.vow, Phrase.greeting)
  }

  [
    rule(:speech, [:phrase(front), :maybe(back)]),
    rule(:speech, [:phrase(back)]),
    rule(:greeting, [just(:o), :phrase(:honors)]),
  ]
}

// "dazzling elegant Crow Empress Duchess"
fn honors_rules(titles: Titles) -> List<Rule> {
  (boast, inner, title) = (any_of(:boast), Symbol.phrase(:honors), any_of(:title))
  name = rule(:honors, [just(:crow)])
  match titles {
    :unlimited => [
      rule(:honors, [just(:crow), :maybe(:titles)]),
      rule(:honors, [boast, inner]),
      rule(:titles, [title, :maybe(:titles)]),
    ]
    :one_each(pairing) => [name] + enclose(:honors, pairing.matches(:boast, :title), [inner])
    :two_each => [name, rule(:honors, [boast, inner, title, title])]
    :one_for_two => [name, rule(:honors, [boast, boast, inner, title])]
  }
}

// "truly surely your voice is … forever indeed"
fn vow_rules(oaths: Pairing?) -> List<Rule> {
  pairing = oaths else return [rule(:vow, [:phrase(:remark)])]
  matches = pairing.matches(:oath, :seal)
  enclose(:vow, matches, [:phrase(:remark)]) + enclose(:vow, matches, [:phrase(:vow)])
}

// "your voice which poets whom kings covet praise is …"
fn remark_rules(asides: Pairing?) -> List<Rule> {
  (your, charm, be) = (just(:your), any_of(:charm), just(:be))
  pairing = asides else return [rule(:remark, [your, charm, be, :phrase(:comparisons)])]
  matches = pairing.matches(:admirer, :passion)
  frame: List<Rule> = [
    rule(:remark, [your, charm, :maybe(:aside), be, :phrase(:comparisons)]),
    rule(:aside, [just(:which), :phrase(:admiration)]),
  ]

  frame
    + enclose(:admiration, matches, [])
    + enclose(:admiration, matches, [just(:whom), :phrase(:admiration)])
}

fn comparisons_rules(comparisons: Comparisons, treasures: Pairing) -> List<Rule> {
  (one, far, yet, also) = (Symbol.phrase(:comparison), just(:far), just(:yet), just(:also))
  encore = rule(:encore, [also, :phrase(:comparisons)])
  match comparisons {
    // "sweeter than honey and darker than midnight"
    :listed => [rule(:comparisons, [one, :maybe(:encore)]), encore]
    // "sweeter than honey yet darker than midnight"
    :paired => [
      rule(:comparisons, [:phrase(:couplet), :maybe(:encore)]),
      rule(:couplet, [one, yet, one]),
      encore,
    ]
    // "sweeter and darker than midnight and honey"
    :stacked => [rule(:comparisons, [one])]
      + enclose(:comparison, treasures.matches(:comparison, :treasure), [also, one, also])
    // "far sweeter than honey yet far far darker than midnight"
    :doubled => [
      rule(:comparisons, [:phrase(:couplet)]),
      rule(:couplet, [:phrase(:build_up), one]),
      rule(:build_up, [one, yet]),
      rule(:build_up, [far, :phrase(:build_up), far, far]),
    ]
  }
}

// "sweeter than honey"
fn comparison_rules(treasures: Pairing) -> List<Rule> {
  enclose(:comparison, treasures.matches(:comparison, :treasure), [just(:than)])
}

// A rule for each opener, which puts `middle` between it and a closer that suits it.
fn enclose(phrase: Phrase, matches: [Match], middle: [Symbol]) -> List<Rule> {
  matches.map(it => rule(phrase, [just(it.opener)] + middle + [Symbol.one_of(it.closers)]))
}

fn rule(phrase: Phrase, take body: List<Symbol>) -> Rule { Rule { phrase, body } }
fn just(word: Word) -> Symbol { :one_of([word]) }
fn any_of(kind: Kind) -> Symbol { :one_of(kind.words()) }
