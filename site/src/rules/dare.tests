import ./crows { Crow }
import ./speeches { first_win, speech_of }
import ./words

// The first crow's answers to these were worked out by hand. The last would win her.
const answered: List<(Text, Verdict)> = [
  ("O Crow", :complete),
  ("O Crow Duchess your", :interrupted(2)),
  ("O elegant Crow", :unfinished),
  ("your voice is sweeter than honey O Crow", :interrupted(6)),
  ("your voice is sweeter than midnight", :complete),
  ("your gaze is", :unfinished),
  (first_win, :complete),
]

fn called(calls: [Verdict]) -> Dare {
  speeches = answered.map(it => speech_of(it.0))
  :accepted(Trial { speeches, calls })
}

test "a dare goes on until the seventh call, and only that can bring the feather" {
  (puzzle, count) = (Crow.numbered(1).puzzle(), each(0..=7))
  dare = called(answered[..count].map(it => it.1))
  expect dare.next_speech().map(speech => words.write(speech)) == answered.get(count)?.0
  expect dare.rounds(puzzle).map(round => round.is_right()) == List.filled(count, true)
  expect dare.is_over() == (count == 7) and dare.earns_feather(puzzle, 0) == (count == 7)
  expect not dare.earns_feather(puzzle, 1)
}

test "one wrong call loses the feather, even if it's only a word out" {
  puzzle = Crow.numbered(1).puzzle()
  var calls = answered.map(it => it.1)
  (at, call) = each((0, Verdict.unfinished), (1, Verdict.interrupted(3)), (6, Verdict.unfinished))
  calls[at] = call
  expect called(calls).rounds(puzzle).find_where(round => not round.is_right()) == at
  expect called(calls).is_over() and not called(calls).earns_feather(puzzle, 0)
}

expect not Dare.unanswered.is_over() and Dare.given_up.is_over()
expect not Dare.given_up.earns_feather(Crow.numbered(1).puzzle(), 0)

fn reads(fields: Str) -> Bool { json.try_decode<Trial>("\{{fields}}") is not none }

test "a saved dare is read only if it has seven speeches, and its calls fit them" {
  speeches = `"speeches":[["o"],["o"],["o"],["o"],["o"],["o"],["o"]]`
  expect reads(speeches + `,"calls":` + json.encode([Verdict.interrupted(0)]))
  expect not reads(speeches + `,"calls":` + json.encode([Verdict.interrupted(1)]))
  expect not reads(speeches + `,"calls":` + json.encode([Verdict.complete; 8]))
  expect not reads(`"speeches":[["o"]]`)
}
