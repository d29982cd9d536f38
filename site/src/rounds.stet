import icons { Icon }
import ./rules/dare { Round }
import ./wording

// The magpie's speeches so far, with the newest first.
pub view Rounds(rounds: [Round]) {
  <ol class="rounds" reversed aria-label="Your calls">
    for number in reverse 0..rounds.size {
      round = rounds.get(number) else continue
      <li>
        if round.is_right() {
          <span class="success" role="img" aria-label="Right"><Icon name={icons.check}/></span>
        } else {
          <span class="danger" role="img" aria-label="Wrong"><Icon name={icons.x}/></span>
        }
        <p class="said">
          for at, word in round.speech key at {
            if at > 0 { " " }
            <span
              class.mine={round.call == :interrupted(at)}
              class.hers={round.answer == :interrupted(at)}
            >
              {word.text}
            </span>
          }
        </p>
        <small>"Your call: {wording.foretelling(round.speech, round.call)}."</small>
        <small>"Her answer: {wording.ruling(round.speech, round.answer)}."</small>
      </li>
    }
  </ol>
}
