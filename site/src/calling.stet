import ./recital { speech_recital }
import ./rules/listening { Verdict }
import ./rules/words { Word, write }
import ./wording

// One of the magpie's speeches, and the fox's call. Give it the speech as its key, so that a call
// that's picked for one is never left for the next.
pub view Calling(recital: speech_recital, speech: [Word]) {
  var picked: Verdict? = none
  live is_listening = recital.saying is not none

  fn confirm() {
    call = @picked else return

    // The choices are about to be disabled, and one of them may have the focus.
    if not @is_listening { Window.focus("confirm-call") }
    recital.begin_or_skip(:magpie(call), speech)
  }

  <form class="calling" on.submit={confirm()}>
    <p id="posed" class="sr-only">"“{write(speech)}”"</p>
    <fieldset disabled={@is_listening}>
      <legend>"Pick the word at which she’ll cut in, or how she’ll take it if she doesn’t."</legend>
      <div class="posed">
        for at, word in speech key at {
          <label
            class="tile kind-{word.kind.name}"
            class.heard={recital.saying is some(said) and at < said}
            class.saying={recital.saying == at}
          >
            <Choice speech={speech} call={:interrupted(at)} picked={edit @picked}/>
            {word.text}
          </label>
        }
      </div>
      <div class="endings">
        for at, call in [Verdict.unfinished, :complete] key at {
          <label>
            <Choice speech={speech} call={call} picked={edit @picked}/>
            {wording.foretelling(speech, call)}
          </label>
        }
      </div>
    </fieldset>
    <div class="row">
      <p class="picked">
        if @picked is some(call) {
          "Your call: {wording.foretelling(speech, call)}."
        } else {
          "Her three words don’t matter here."
        }
      </p>
      <button id="confirm-call" class="primary" disabled={@picked is none}>
        if @is_listening { "Skip" } else { "Confirm my call" }
      </button>
    </div>
  </form>
}

view Choice(speech: [Word], call: Verdict, edit picked: Verdict?) {
  <input
    type="radio"
    name="call"
    aria-label={wording.foretelling(speech, call)}
    checked={@picked == call}
    on.change={@picked = call}
  />
}
