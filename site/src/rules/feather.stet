// Why the feather can't be earned with a mistaken idea of her rules. None of this is built into the
// page.
import ./dare { Dare, Trial }
import ./listening { judge }
import ./mixtures { have_same_tiles }
import ./posing { pins_down }
import ./puzzle { Puzzle }
import ./taste { Taste }
import ./words { Word }

// Calling by her own mixture gets all seven right, and calling by any other doesn't.
pub proof fn only_her_mixture_earns_the_feather(
  belief: Taste,
  puzzle: Puzzle,
  taste: Taste,
  speeches: [List<Word>],
) {
  require speeches.size == 7
  claim if is_earned_by(belief, puzzle, speeches) returns is_earned {
    if identical(puzzle.grammar, taste.grammar())
        and pins_down(speeches, taste)
        and have_same_tiles(taste, belief) {
      is_earned == (belief == taste)
    }
  }
}

// Whether a fox who calls every speech by `belief`, and took no hints, would earn the feather.
fn is_earned_by(belief: Taste, puzzle: Puzzle, speeches: [List<Word>]) -> Bool {
  require speeches.size == 7

  grammar = belief.grammar()
  trial = Trial { speeches, calls: speeches.map(speech => judge(grammar, speech)) }
  Dare.accepted(trial).earns_feather(puzzle, 0)
}
