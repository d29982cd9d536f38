// The state of the fox's visit to one crow, and everything that he can do there.
import widgets/combobox
import widgets/dialog
import ./mood { Mood, mood_after, mood_after_dared }
import ./progress { SavedDraft }
import ./rules/crows { Crow }
import ./rules/dare { Round }
import ./rules/draft { Draft }
import ./rules/listening { Verdict }
import ./rules/notebook { Entry, Mark, Notebook, Notes, Precedent }
import ./rules/score { Win, par_for, win_in }
import ./rules/typing { Highlight, Reading, Snag, Taken, finishes_word }
import ./rules/words { Word }
import ./sound
import ./wording

// The fox hurries through words that she has heard before, and lingers where there's suspense.
const familiar_word_time = 110ms
const new_word_time = 430ms

// `last` is the latest of the magpie's speeches that she has answered.
type Stage = composing | reciting(said: Int) | answered(Entry) | dared(last: Round?)

pub helper visit(crow: Crow) {
  var stage = Stage.composing

  // Whether the fox has gone back to the tiles since his win.
  var is_studying = false

  // The saved draft is read only on arrival, so that another tab can't change it under the fox.
  pub var draft = Draft(progress.draft_for(crow.number).words)
  pub var typed = progress.draft_for(crow.number).typed

  pub live puzzle = crow.puzzle()

  // The mumble comes last, so that any other word is suggested first.
  pub live tiles: List<Word> = @puzzle.tiles() + [Word.mumble]

  pub live speech: List<Word> = @draft.words()
  live reading = Reading(@typed, @tiles, @draft)
  live suggestions: List<Word> = @reading.suggestions
  pub live list = combobox.choices(@suggestions, mode: :auto_highlight, on.pick: pick(value))

  live highlight: Highlight? = @list.active.map(at => @reading.highlight(at))

  // Text that's being composed changes the suggestions, so its commit needs the earlier highlight.
  var highlight_before_composing: Highlight? = none

  pub live snag: Snag? = @reading.snag()

  pub live notes: Notes = progress.notes_on(crow.number)
  pub live notebook = Notebook(@puzzle, @notes)
  live precedent = @notebook.precedent(@speech)

  // While a word is being typed, a tile that doesn't finish it would land one place further on.
  pub live struck_out: List<Word> =
    @notebook.refused_after(@draft.opening()).filter(word => @reading.lands_at_caret(word))

  pub live win: Win? = win_in(@notebook, @notes.hints, par_for(crow.taste))

  // A win shows until the fox studies, even if it came on another day or in another tab.
  live showing_win: Win? = if @is_studying { none } else { @win }

  // The magpie's speech that's to be called, while her dare is under way.
  pub live posed: List<Word>? = @notes.dare.next_speech()
  pub live rounds: List<Round> = @notes.dare.rounds(@puzzle)

  // The notes outrank the stage, since another tab may have moved the game on or started it over.
  live shown: Stage = match @stage {
    :reciting(_) => @stage
    _ if @posed is not none => :dared(@rounds.last())
    :dared(last) if last == @rounds.last() => @stage
    _ if @showing_win is some(win) => :answered(win.entry)
    :answered(entry) if @win is not none or entry.outcome is not :won => @stage
    else => :composing
  }

  // The speech whose required words are ticked.
  pub live ticked: List<Word> = @showing_win?.entry.speech else @speech

  // The position of the word that the fox or the magpie is saying.
  pub live saying: Int? = if @stage is :reciting(said) { said } else { none }
  pub live word: Word? = @saying.map(at => (@posed else @speech)[at])

  pub live mood: Mood = match @shown {
    :composing => :watching
    :reciting(_) => :preening
    :answered(entry) => mood_after(entry.outcome)
    :dared(none) => :watching
    :dared(some(round)) => mood_after_dared(round.answer)
  }

  // How many words she's basking in.
  pub live praise: Int = match @shown {
    :composing => 0
    :reciting(said) => said
    :answered(entry) => if entry.outcome is :interrupted(_) { 0 } else { entry.heard() }
    :dared(none) => 0
    :dared(some(round)) => if round.answer is :interrupted(_) { 0 } else { round.speech.size }
  }

  pub live narration: Text = match @shown {
    :composing if @snag is some(snag) => wording.objection(snag)
    :composing => wording.prospect(@speech, @precedent)
    :reciting(_) => "She closes her eyes and preens…"
    :answered(entry) => wording.reaction(@puzzle, entry, is_studying: @is_studying)
    :dared(_) => wording.dare_so_far(@rounds)
  }

  // The narration takes its color from her mood, except that news of a call takes it from the call.
  pub live tone: Literal = match @shown {
    :dared(some(round)) => if round.is_right() { "right-call" } else { "wrong-call" }
    else => @mood.name
  }

  pub fn mark(at: Int) -> Mark {
    if @saying is some(heard) { Precedent { heard }.mark(at) } else { @precedent.mark(at) }
  }

  fn stop_reciting() {
    recite.stop()
    @stage = :composing
  }

  // The line and the picture stop telling of a win or an answer.
  fn turn_to_draft() {
    @is_studying = @win is not none
    stop_reciting()
  }

  // Changing the draft ends any recital of it. This saves `typed` too, so change that first.
  pub fn revise(change: fn(edit Draft)) {
    turn_to_draft()
    change(edit @draft)
    progress.save_draft(crow.number, SavedDraft { words: @speech, typed: @typed })
  }

  pub fn start_from(words: [Word]) {
    @typed = ""
    revise(it => it = Draft(words))
  }

  pub action offer_to_start_over() {
    skip if running

    asked_about = copy @notes
    is_sure = await dialog.confirm(
      "Give back the cheese?",
      detail: "This erases your notebook, your wedges, the magpie’s dare and any feather for {crow.name}. Her rules stay the same.",
      accept: "Give it back",
      is_destructive: true,
    )

    // Another tab may have begun a new game while the question was open.
    if not is_sure or @notes != asked_about { return }
    progress.forget(crow.number)
    start_from([])
  }

  pub action offer_to_give_up() {
    skip if running

    is_sure = await dialog.confirm(
      "See her rules?",
      detail: "That gives up the magpie’s dare for {crow.name}. You keep your wedges.",
      accept: "Give up the dare",
      is_destructive: true,
    )

    if not is_sure { return }
    stop_reciting()
    progress.give_up_dare(crow)
  }

  // The dare may end while the question is open, or another tab may start her over.
  task withdraw_question {
    run while @win is none or @notes.dare.is_over()

    offer_to_give_up.stop()
  }

  pub fn pick(tile: Word) { take_in(read(@typed, @highlight).take_with(tile)) }

  // The field now holds `text`, after an edit that put `entered` into it.
  pub fn type_in(text: Str, entered: Str) {
    if finishes_word(entered) {
      take_in(read(text, @highlight).take_finished())
    } else {
      leave_waiting(text)
    }
  }

  pub fn start_composing() { @highlight_before_composing = @highlight }

  // What an input method commits counts as a paste. If it cancels, `committed` is empty.
  pub fn end_composing(text: Str, committed: Str) {
    if finishes_word(committed) {
      take_in(read(text, @highlight_before_composing).take_finished())
    }
  }

  pub fn leave_waiting(text: Str) {
    @typed = text
    revise(_ => {})
  }

  fn read(text: Str, highlight: Highlight?) -> Reading {
    Reading(text, @tiles, @draft, highlight: highlight)
  }

  fn take_in(taken: Taken) {
    @typed = taken.rest
    revise(it => for word in taken.words { it.add(word) })
  }

  // Begins the speech, or skips to her answer if it has already begun. If text is left in the
  // field, the line says why instead.
  pub fn speak() {
    if read(@typed, @highlight).take_all() is some(taken) { take_in(taken) }
    if not @typed.is_empty() {
      turn_to_draft()
    } else if not @speech.is_empty() {
      recite_or_skip(Entry(@puzzle, @speech), none)
    }
  }

  pub fn accept_dare() {
    @is_studying = false
    stop_reciting()
    progress.accept_dare(crow)
  }

  // Confirms a call, or skips to her answer if she's already listening.
  pub fn call(dared: [Word], verdict: Verdict) { recite_or_skip(Entry(@puzzle, dared), verdict) }

  // The speech is the magpie's if it comes with a call, and otherwise the fox's own.
  fn recite_or_skip(entry: Entry, called: Verdict?) {
    if recite.running {
      recite.stop()
      answer(entry, called)
    } else {
      recite(entry, called)
    }
  }

  action recite(entry: Entry, called: Verdict?) {
    skip if running

    familiar = @notebook.precedent(entry.speech).heard
    @is_studying = @win is not none and called is none
    progress.start_listening(crow.number)
    on_exit(() => progress.stop_listening())
    does_count = if called is some(verdict) {
      progress.record_call(crow, entry.speech, verdict)
    } else {
      progress.record_speech(crow, entry.spoken())
    }

    if not does_count { return }
    for said in 0..entry.spoken().size {
      @stage = :reciting(said)
      sound.play_word(said)
      await sleep(if said < familiar { familiar_word_time } else { new_word_time })
    }

    answer(entry, called)
  }

  // An action would otherwise outlive the visit, and she'd be listening with the fox gone.
  task end_recital_on_leaving {
    on_exit(() => recite.stop())
    await until false
  }

  fn answer(entry: Entry, called: Verdict?) {
    if called is some(verdict) {
      round = Round(@puzzle, entry.speech, verdict)
      @stage = :dared(round)
      sound.play_answer(mood_after_dared(round.answer))
      return
    }

    if entry.outcome is :interrupted(at) { @draft.select(at) }
    @stage = :answered(entry)
    sound.play_answer(mood_after(entry.outcome))
  }
}
