// How far the fox has got with the magpie's dare, and what he has earned by it.
import json { Json }
import ./listening { Verdict, judge }
import ./puzzle { Puzzle }
import ./words { Word }

pub const dare_size = 7

// The most words that one of the magpie's speeches may have.
pub const longest_posed = 24

// The speeches are called in order. Her answers aren't saved, since they can be worked out again.
pub data Trial { speeches: List<List<Word>>, calls: List<Verdict> = [] }
  where speeches.size == dare_size and calls.size <= dare_size and are_in_range(calls, speeches)

Trial is Json

// Whether each call names a word that its speech has.
fn are_in_range(calls: [Verdict], speeches: [List<Word>]) -> Bool {
  for at, call in calls {
    if call is :interrupted(word) and word >= (speeches.get(at)?.size else 0) { return false }
  }

  true
}

// The offer stands from the win until it's answered.
pub type Dare = unanswered | accepted(Trial) | given_up
Dare is Json

// The first speech that hasn't been called. There's one just while the dare is under way.
pub fn Dare.next_speech(self) -> List<Word>? {
  :accepted(trial) = self else return none
  trial.speeches.get(trial.calls.size)
}

pub fn Dare.is_under_way(self) -> Bool {
  claim result == (self is :accepted(trial) and trial.calls.size < 7)

  @next_speech() is not none
}

// Her rules are hidden until this is true.
pub fn Dare.is_over(self) -> Bool {
  claim result == (self is :given_up or (self is :accepted(trial) and trial.calls.size == 7))

  self is not :unanswered and not @is_under_way()
}

pub data Round { speech: List<Word>, call: Verdict, answer: Verdict }

pub fn Round.new(puzzle: Puzzle, speech: [Word], call: Verdict) -> Round {
  claim result.speech == speech and result.call == call

  // The right call is the answer that she'd give the fox, whatever the required words.
  claim match puzzle.hear(speech) {
    :interrupted(at) => result.answer == :interrupted(at)
    :unfinished => result.answer == :unfinished
    :lacking | :won => result.answer == :complete
  }

  Round { speech, call, answer: judge(puzzle.grammar, speech) }
}

pub fn Round.is_right(self) -> Bool { @call == @answer }

// The speeches that have been called so far.
pub fn Dare.rounds(self, puzzle: Puzzle) -> List<Round> {
  claim if self is :accepted(trial) {
    result.size == trial.calls.size and every at in 0..result.size {
      result[at] == Round(puzzle, trial.speeches[at], trial.calls[at])
    }
  } else {
    result.is_empty()
  }

  :accepted(trial) = self else return []
  List.filled_by(trial.calls.size, at => Round(puzzle, trial.speeches[at], trial.calls[at]))
}

// feather.stet proves that no mixture but hers makes the calls that earn it.
pub fn Dare.earns_feather(self, puzzle: Puzzle, hints: Int) -> Bool {
  claim result
    == (hints == 0
      and self is :accepted(trial)
      and trial.calls.size == 7
      and every at in 0..7 { trial.calls[at] == judge(puzzle.grammar, trial.speeches[at]) })

  hints == 0 and @rounds(puzzle).count(round => round.is_right()) == dare_size
}
