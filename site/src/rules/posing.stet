// The seven speeches of the magpie's dare. proposing.stet searches for them, and this has the last
// word on whether they're fair.
import random { Rng }
import ./dare { dare_size, longest_posed }
import ./grammar { Grammar }
import ./listening { Verdict, judge }
import ./mixtures { have_same_tiles, mixtures_like }
import ./notebook { Notebook }
import ./proposing { Proposal, Search }
import ./taste { Taste }
import ./words { Word }

const most_attempts = 200

pub fn pose(taste: Taste, notebook: Notebook, edit rng: Rng) -> List<List<Word>> {
  claim result.size == 7 and every later in 0..result.size {
    every earlier in 0..later { result[earlier] != result[later] }
  }

  claim every speech in result { speech.size <= 24 and not speech.has(:mumble) }

  // Each of the three answers occurs.
  claim any speech in result { judge(taste.grammar(), speech) is :interrupted(_) }
  claim any speech in result { judge(taste.grammar(), speech) is :unfinished }
  claim any speech in result { judge(taste.grammar(), speech) is :complete }

  claim every speech in result { makes_sense(speech, taste) }
  claim pins_down(result, taste)
  claim repeats_no_refusal(result, taste.grammar())

  search = Search(taste, notebook)
  for _ in 0..most_attempts {
    var proposals = search.propose(edit rng) else continue
    rng.shuffle(edit proposals)
    if is_fair(taste, proposals) { return proposals.map(it => it.speech) }
  }

  panic("the magpie found no fair dare")
}

// Whether some mixture would listen to the end of this speech.
spec fn makes_sense(speech: [Word], taste: Taste) -> Bool {
  any other: Taste {
    have_same_tiles(taste, other) and other.grammar().can_finish(speech)
  }
}

// Whether every other mixture would answer at least one of these speeches differently.
pub spec fn pins_down(speeches: [List<Word>], taste: Taste) -> Bool {
  every other: Taste {
    if other != taste and have_same_tiles(taste, other) {
      any speech in speeches {
        judge(other.grammar(), speech) != judge(taste.grammar(), speech)
      }
    }
  }
}

// Whether no speech begins with the opening at which she cuts off another, which would give its
// call away.
pub spec fn repeats_no_refusal(speeches: [List<Word>], grammar: Grammar) -> Bool {
  every one in 0..speeches.size {
    every other in 0..speeches.size {
      if other != one and judge(grammar, speeches[one]) is :interrupted(at) {
        not speeches[other].starts_with(speeches[one][..at + 1])
      }
    }
  }
}

fn is_fair(taste: Taste, proposals: [Proposal]) -> Bool {
  speeches = proposals.map(it => it.speech)
  speeches.size == dare_size
    and Set.of(speeches).size == dare_size
    and speeches.all(speech => speech.size <= longest_posed and not speech.has(:mumble))
    and get_every_answer(taste.grammar(), speeches)
    and proposals.all(it => has_listener(taste, it.speech, it.listener))
    and have_own_refusals(taste.grammar(), speeches)
    and rule_out_others(taste, speeches)
}

// Whether each opening that she cuts off begins just one of the speeches.
fn have_own_refusals(grammar: Grammar, speeches: [List<Word>]) -> Bool {
  claim if result { repeats_no_refusal(speeches, grammar) }

  speeches.all(speech => match judge(grammar, speech) {
    :interrupted(at) => speeches.count(it => it.starts_with(speech[..at + 1])) == 1
    else => true
  })
}

fn get_every_answer(grammar: Grammar, speeches: [List<Word>]) -> Bool {
  speeches.any(speech => judge(grammar, speech) is :interrupted(_))
    and speeches.any(speech => judge(grammar, speech) is :unfinished)
    and speeches.any(speech => judge(grammar, speech) is :complete)
}

fn has_listener(taste: Taste, speech: [Word], listener: Taste) -> Bool {
  claim if result { makes_sense(speech, taste) }

  have_same_tiles(taste, listener) and judge(listener.grammar(), speech) is not :interrupted(_)
}

fn rule_out_others(taste: Taste, speeches: [List<Word>]) -> Bool {
  claim if result { pins_down(speeches, taste) }

  grammar = taste.grammar()
  answers = speeches.map(speech => judge(grammar, speech))
  mixtures_like(taste)
    .all(other => other == taste or not answers_alike(other.grammar(), speeches, answers))
}

// Whether a crow with this grammar would give these answers to these speeches.
fn answers_alike(grammar: Grammar, speeches: [List<Word>], answers: [Verdict]) -> Bool {
  require answers.size == speeches.size
  claim result or any at in 0..speeches.size { judge(grammar, speeches[at]) != answers[at] }

  for at, speech in speeches {
    if judge(grammar, speech) != answers[at] { return false }
  }

  true
}
