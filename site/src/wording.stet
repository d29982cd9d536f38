// The sentences in which the page tells the story.
import ./rules/dare { Round, dare_size }
import ./rules/listening { Verdict }
import ./rules/notebook { Entry, Precedent }
import ./rules/puzzle { Outcome, Puzzle }
import ./rules/score { Win }
import ./rules/typing { Snag }
import ./rules/words { Word }

pub fn objection(snag: Snag) -> Text {
  match snag {
    :no_tile(letters) => "The fox has no tile for “{letters}”."
    :second_mumble => "A speech can have only one mumble."
  }
}

pub fn prospect(speech: [Word], precedent: Precedent) -> Text {
  if precedent.is_refused {
    return "You’ve begun this way before, and she stopped you at “{speech[precedent.heard].text}”."
  }

  "She’ll listen until the first word that can’t belong to a compliment."
}

pub fn reaction(puzzle: Puzzle, entry: Entry, is_first_win: Bool) -> Text {
  speech = entry.speech
  match entry.outcome {
    :interrupted(at) =>
      "She cuts you off at word {at + 1}, “{speech[at].text}”. No ending could save that."
    :unfinished => "So far, so good. She leans in and waits for the rest."
    :lacking =>
      "A proper compliment! But she still longs to hear {quoted(puzzle.missing_from(speech))}."
    :won if is_first_win => "Overcome, she opens her beak to sing, and down comes the cheese."
    :won => "She sings again, but has no more cheese to drop."
  }
}

// How the notebook sums up her answer.
pub table caption(outcome: Outcome, is_first_win: Bool) -> Str {
  :interrupted(_) | _     => "Cut off"
  :unfinished     | _     => "She waited for more"
  :lacking        | _     => "A whole compliment"
  :won            | true  => "She dropped the cheese"
  :won            | false => "She sang again"
}

pub fn reward(win: Win, par: Int) -> Text {
  effort = "You took {win.speeches.with_noun("speech", "speeches")}"
  match win.wedges {
    1 => "{effort}, and the wren takes two wedges for her gossip."
    2 => "{effort} and no hints. The last wedge needed {par} or fewer."
    else => "{effort} and no hints, and par was {par}. That earns every wedge."
  }
}

pub fn foretelling(speech: [Word], call: Verdict) -> Text {
  match call {
    :interrupted(at) => "She’ll cut in at word {at + 1}, “{speech[at].text}”"
    :unfinished => "She’ll wait for more"
    :complete => "It’s a whole compliment"
  }
}

pub fn ruling(speech: [Word], answer: Verdict) -> Text {
  match answer {
    :interrupted(at) => "She cut in at word {at + 1}, “{speech[at].text}”"
    :unfinished => "She waited for more"
    :complete => "It was a whole compliment"
  }
}

pub fn score(rounds: [Round]) -> Text { "{rounds.count(round => round.is_right())} of {dare_size}" }

// How the latest of these rounds went.
pub fn dare_so_far(rounds: [Round]) -> Text {
  round = rounds.last() else return "The magpie clears her throat. How will the crow take this?"
  rightness = if round.is_right() { "right" } else { "wrong" }
  news = "{ruling(round.speech, round.answer)}. Call {rounds.size} was {rightness}"
  if rounds.size == dare_size { "{news}, which makes {score(rounds)}." } else { "{news}." }
}

// Gives “a”, “b” and “c”.
fn quoted(words: [Word]) -> Text {
  var parts = words.map(word => "“{word.text}”")
  last = parts.pop() else ""
  if parts.is_empty() { last } else { "{parts.join(", ")} and {last}" }
}

expect quoted([:honey]) == "“honey”"
expect quoted([:o, :crow, :far]) == "“O”, “Crow” and “far”"
