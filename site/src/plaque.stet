import icons { Icon }
import ./rules/crows { Crow }
import ./rules/words { Word }

// Who she is and what she wants to hear. A required word is ticked while it's in the speech.
pub view Plaque(crow: Crow, required: [Word], speech: [Word]) {
  <div class="plaque">
    <div>
      <span class="eyebrow">"Crow {crow.number} · {crow.cheese}"</span>
      <h2>{crow.name}</h2>
      <p class="rumor">{crow.rumor}</p>
    </div>
    <div>
      <span class="eyebrow" id="longing">"She’ll sing for a speech with"</span>
      <ul aria-labelledby="longing">
        for word in required {
          <li class="tile kind-{word.kind.name}" class.used={speech.has(word)}>
            {word.text}
            if speech.has(word) {
              <span class="tick" role="img" aria-label="used"><Icon name={icons.check}/></span>
            }
          </li>
        }
      </ul>
    </div>
  </div>
}
