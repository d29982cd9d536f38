import ./grammar { Rule }
import ./speeches { speech_of }

// "O", then as many titles after "Crow" as there were boasts before it. After that comes nothing,
// "indeed forever" or "indeed amen", so that two hopes share a word.
fn verdict(text: Str) -> Verdict {
  rules = [
    Rule { phrase: :speech, body: [:one_of([:o]), :phrase(:honors), :maybe(:vow)] },
    Rule {
      phrase: :honors,
      body: [:one_of([:elegant]), :phrase(:honors), :one_of([:duchess, :empress])],
    },
    Rule { phrase: :honors, body: [:one_of([:crow])] },
    Rule { phrase: :vow, body: [:one_of([:indeed]), :one_of([:forever])] },
    Rule { phrase: :vow, body: [:one_of([:indeed]), :one_of([:amen])] },
  ]

  judge(Grammar.of(rules) else panic("a dead end"), speech_of(text))
}

expect verdict("") == :unfinished
expect verdict("Crow") == :interrupted(0)
expect verdict("O Crow") == :complete
expect verdict("O Crow Duchess") == :interrupted(2)
expect verdict("O elegant elegant Crow Duchess") == :unfinished
expect verdict("O elegant elegant Crow Duchess Empress") == :complete
expect verdict("O elegant elegant Crow Duchess indeed amen") == :interrupted(5)
expect verdict("O Crow indeed") == :unfinished
expect verdict("O Crow indeed forever") == :complete
expect verdict("O Crow indeed amen") == :complete
expect verdict("O Crow indeed amen amen O") == :interrupted(4)
