const call = Rule { phrase: :speech, body: [:one_of([:o]), :phrase(:honors)] }
const boast = Rule { phrase: :honors, body: [:one_of([:elegant]), :phrase(:honors)] }
const name = Rule { phrase: :honors, body: [:one_of([:crow])] }

test "a grammar is refused if a phrase in it could never be finished" {
  expect Grammar.of([call, boast, name]) is not none
  expect Grammar.of([call, boast]) is none
  expect Grammar.of([call]) is none
  expect Grammar.of([boast, name]) is none
}
