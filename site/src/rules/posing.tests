import ./crows { Crow }
import ./every_taste { all_tastes }
import ./notebook { Notes }
import ./plain_crow { plain_verdict }
import ./puzzle { Puzzle }
import ./speeches { speech_of }
import ./taste { Comparisons, Pairing }
import ./words { Kind, write }

fn notebook_for(taste: Taste, speeches: [List<Word>]) -> Notebook {
  var rng = random.new(1)
  puzzle = Puzzle.draw(taste.grammar(), [:boast, :charm, :treasure], edit rng) else panic("unlucky")
  Notebook(puzzle, Notes { speeches })
}

fn dare_for(taste: Taste, notebook: Notebook, seed: Int) -> List<List<Word>> {
  var rng = random.new(seed)
  pose(taste, notebook, edit rng)
}

// The openings at which the plain crow cuts off more than one of these speeches.
fn refused_twice(taste: Taste, speeches: [List<Word>]) -> List<Text> {
  openings = speeches.filter_map(speech => if plain_verdict(taste, speech) is :interrupted(at) {
    write(speech[..=at])
  } else {
    none
  })

  openings.filter(opening => openings.count(other => other == opening) > 1)
}

// How the speeches break the dare's rules, apart from being fresh. This goes by the plain crow.
fn faults(taste: Taste, notebook: Notebook, speeches: [List<Word>]) -> List<Text> {
  var found = List<Text>()
  (tiles, mixtures) = (notebook.puzzle.tiles(), mixtures_like(taste))
  if speeches.size != 7 or Set.of(speeches).size != 7 { found.push("not seven") }
  for speech in speeches {
    if speech.size > 24 { found.push("too long: {write(speech)}") }
    if not speech.all(word => tiles.has(word)) { found.push("no such tile: {write(speech)}") }
    if mixtures.all(other => plain_verdict(other, speech) is :interrupted(_)) {
      found.push("gibberish: {write(speech)}")
    }
  }

  answers = speeches.map(speech => plain_verdict(taste, speech))
  if not answers.any(answer => answer is :interrupted(_)) { found.push("none is cut off") }
  if not answers.has(:unfinished) { found.push("none is unfinished") }
  if not answers.has(:complete) { found.push("none is whole") }
  for opening in refused_twice(taste, speeches) { found.push("refused twice: {opening}") }

  perfect = mixtures.filter(other => speeches.map(it => plain_verdict(other, it)) == answers)
  if perfect != [taste] { found.push("{perfect.size} mixtures get all seven") }
  found
}

// The speeches that are in the notebook, or begin with an opening that she refused.
fn stale(notebook: Notebook, speeches: [List<Word>]) -> List<Text> {
  speeches.filter(speech => notebook.has_answer_to(speech)).map(speech => write(speech))
}

test "every resident's dare is fair" {
  taste = Crow.numbered(each(1..=8)).taste
  notebook = notebook_for(taste, [])
  expect faults(taste, notebook, dare_for(taste, notebook, each(1..=3))) == []
}

test "dares are fair across the mixtures, and where each of four habits needs a speech cut off" {
  set_time_limit(4m)
  hardest = [Pairing.natural, :unnatural, :shifted_once].flat_map(
    pairing => Comparisons.all.map(comparisons => Taste {
      titles: :one_each(pairing),
      comparisons,
      treasures: pairing,
      asides: pairing,
      oaths: pairing,
    })
  )

  for seed, taste in all_tastes().chunks(97).map(chunk => chunk[0]) + hardest {
    notebook = notebook_for(taste, [])
    expect (taste, faults(taste, notebook, dare_for(taste, notebook, seed))) == (taste, [])
  }
}

test "each answer comes at each place" {
  set_time_limit(2m)
  taste = Crow.numbered(1).taste
  notebook = notebook_for(taste, [])
  var seen = Set<(Int, Verdict)>()
  for seed in 0..40 {
    for at, speech in dare_for(taste, notebook, seed) {
      answer = plain_verdict(taste, speech)
      seen.add((at, if answer is :interrupted(_) { :interrupted(0) } else { answer }))
    }
  }

  expect seen.size == 7 * 3
}

test "a fox who has tried the speeches of many dares still gets fresh ones" {
  set_time_limit(3m)
  taste = Crow.numbered(each(1, 2, 5, 7)).taste
  var tried = List<List<Word>>()
  for _ in 0..25 {
    // The seed stays the same, so only the notebook can turn the magpie aside.
    notebook = notebook_for(taste, tried)
    speeches = dare_for(taste, notebook, 1)
    expect faults(taste, notebook, speeches) == [] and stale(notebook, speeches) == []
    tried += speeches
  }
}

// Every opening of up to 24 words that she refuses at a treasure that some mixture would take, if
// her greeting comes last. The shortest come first.
fn wrong_treasures(taste: Taste) -> List<List<Word>> {
  choices = Word.all.filter(word => word is not (:o | :mumble))
  var found = List<List<Word>>(), openings: List<List<Word>> = [[]]
  for _ in 0..24 {
    longer = openings.flat_map(it => choices.map(word => it + [word]))
    openings = longer.filter(it => plain_verdict(taste, it) is not :interrupted(_))
    found += longer.filter(
      it => plain_verdict(taste, it) is :interrupted(_)
        and plain_verdict(Taste { ..taste, treasures: :free }, it) is not :interrupted(_)
    )
  }

  found
}

test "the magpie finds the one wrong treasure that the fox hasn't tried" {
  set_time_limit(3m)
  comparisons = each(Comparisons.doubled, :paired, :listed)
  taste = Taste { greeting: :last, titles: :two_each, comparisons, treasures: :unnatural }
  var tried = wrong_treasures(taste)
  untried = tried.remove(each(0, tried.size / 2, tried.size - 1))
  notebook = notebook_for(taste, tried)
  speeches = dare_for(taste, notebook, 1)
  expect faults(taste, notebook, speeches) == [] and stale(notebook, speeches) == []
  expect speeches.any(speech => speech.size >= untried.size and speech[..untried.size] == untried)
}

test "if he has tried every wrong treasure, she's still pinned down, and one opening comes again" {
  set_time_limit(3m)
  (treasures, count) = each((Pairing.unnatural, 441), (Pairing.shifted_once, 612))
  taste = Taste { greeting: :last, titles: :two_each, comparisons: :doubled, treasures }
  tried = wrong_treasures(taste)
  expect tried.size == count
  notebook = notebook_for(taste, tried)
  speeches = dare_for(taste, notebook, each(1..=4))
  expect faults(taste, notebook, speeches) == [] and stale(notebook, speeches).size == 1
  expect not speeches.any(speech => tried.has(speech))
}

test "a fox who has made every mistake in a short greeting still gets fresh speeches" {
  set_time_limit(3m)
  taste = Crow.numbered(3).taste
  choices = [Word.crow, :your] + Kind.boast.words() + Kind.title.words()
  var tried = List<List<Word>>(), openings: List<List<Word>> = [[:o]]
  for _ in 0..6 {
    longer = openings.flat_map(it => choices.map(word => it + [word]))
    openings = longer.filter(it => plain_verdict(taste, it) is not :interrupted(_))
    tried += longer
  }

  notebook = notebook_for(taste, tried)
  speeches = dare_for(taste, notebook, each(1..=3))
  expect faults(taste, notebook, speeches) == [] and stale(notebook, speeches) == []
}

test "the check turns down speeches that leave another mixture standing" {
  taste = Crow.numbered(1).taste
  texts = ["O", "O Crow", "O elegant", "O dazzling", "O peerless", "your", "O Crow Duchess"]
  proposals = texts.map(text => {
    speech = speech_of(text)
    Proposal { speech, answer: plain_verdict(taste, speech), listener: Taste {} }
  })

  expect not is_fair(taste, proposals)
}

test "150 dares at each resident are fair, and none has two speeches cut off at one opening" {
  set_time_limit(8m)
  crow = Crow.numbered(each(1..=8))
  puzzle = crow.puzzle()
  notebook = Notebook(puzzle, Notes { speeches: [puzzle.solution] })
  for seed in 0..150 {
    speeches = dare_for(crow.taste, notebook, seed)
    expect (seed, faults(crow.taste, notebook, speeches), stale(notebook, speeches))
      == (seed, [], [])
  }
}
