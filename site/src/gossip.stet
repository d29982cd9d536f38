import ./rules/secrets { Secret }
import ./rules/words { Word, write }

// The wren gives away one secret for each hint, and then the speech that the puzzle was made from.
pub view Gossip(
  secrets: [Secret],
  solution: [Word],
  hints: Int,
  is_won: Bool,
  can_ask: Bool,
  on.ask,
) {
  <section class="gossip leaf" aria-label="Hints" tabindex="-1">
    <div class="told" aria-live="polite" follow={hints}>
      for at, secret in secrets if at < hints { <p>{secret.text}</p> }
      if hints > secrets.size { <p>"She once fell for “{write(solution)}”."</p> }
    </div>
    <footer>
      <Wren/>
      <small>
        if is_won {
          "The cheese is won, so she has no more to tell."
        } else if hints == 0 {
          "The wren knows her rules, but will want most of the cheese."
        } else if hints <= secrets.size {
          "You’ve paid her price. The rest is free."
        } else {
          "That’s all she knows."
        }
      </small>
      if not is_won and hints <= secrets.size {
        <button class="small" disabled={not can_ask} on.click={on.ask()}>
          if hints < secrets.size { "Ask for a hint" } else { "Show an answer" }
        </button>
      }
    </footer>
  </section>
}

view Wren() {
  <svg viewBox="0 0 52 46" aria-hidden="true">
    <path d="M23 38 v7 h4 M30 38 v7 h4" fill="none" stroke="#5b3a1e" stroke-width="1.5"/>
    <path d="M43 16 l9 2 l-9 3Z" fill="#e5a015"/>
    <path
      d="M12 28 L1 7 L9 3 L19 18 Q24 17 27 13 C34 5 46 11 44 23 C42 42 18 46 12 28Z"
      fill="#a06a3c"
    />
    <path d="M44 22 C43 34 35 40 26 40 Q36 32 37 23Z" fill="#efd5ac"/>
    <path d="M14 25 Q26 18 32 25 Q29 37 14 25Z" fill="#7a4c27"/>
    <circle cx="38" cy="16" r="1.7" fill="#2b2233"/>
  </svg>
}
