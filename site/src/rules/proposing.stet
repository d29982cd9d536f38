// The magpie's search for speeches on which the crow would disagree with her rivals, which are the
// mixtures that are one habit away from hers. None of this is proved, since posing.stet checks it.
import random { Rng }
import ./dare { dare_size, longest_posed }
import ./deriving { derive }
import ./grammar { Grammar, Symbol }
import ./listening { Verdict, judge }
import ./mixtures { habits_apart, mixtures_like }
import ./notebook { Notebook }
import ./taste { Taste }
import ./words { Kind, Word }

// Each place goes to the most telling of a few speeches, so that seven are enough.
const shortlist_size = 3
const most_tries = 1000
const most_steps = 100_000

// `answer` is the crow's, and `listener` is a mixture that would listen to the end.
pub data Proposal { speech: List<Word>, answer: Verdict, listener: Taste }

data Mixture { taste: Taste, grammar: Grammar }

// `spoken` has the notebook's speeches, as far as each one got.
pub type Search { hers: Mixture, rivals: List<Mixture>, spoken: Set<List<Word>> }

pub fn Search.new(taste: Taste, notebook: Notebook) -> Search {
  rivals = mixtures_like(taste).filter(other => habits_apart(taste, other) == 1)
  Search {
    hers: Mixture { taste, grammar: taste.grammar() },
    rivals: rivals.map(other => Mixture { taste: other, grammar: other.grammar() }),
    spoken: Set.of(notebook.entries.map(entry => entry.spoken().list())),
  }
}

type Reply = cutting_in | waiting | approving

table reply_in(answer: Verdict) -> Reply {
  :interrupted(_) => :cutting_in
  :unfinished     => :waiting
  :complete       => :approving
}

// A rival is standing while it agrees with her on every speech that has been chosen. Returns none
// if the seven that it tried leave one standing.
pub fn Search.propose(self, edit rng: Rng) -> List<Proposal>? {
  var chosen = List<Proposal>(), standing = copy @rivals
  while chosen.size < dare_size {
    shortlist = @shortlist(chosen, standing, edit rng)
    best = try shortlist.min_by(it => standing.count(rival => rival.agrees_on(it)))
    standing.retain(rival => rival.agrees_on(best))
    spoken = best.answer.spoken(best.speech)
    if not chosen.any(it => it.answer.spoken(it.speech) == spoken) { chosen.push(best) }
  }

  if standing.is_empty() { chosen } else { none }
}

fn Mixture.agrees_on(self, proposal: Proposal) -> Bool {
  judge(@grammar, proposal.speech) == proposal.answer
}

// A few speeches for the next place, which do the first of these jobs that's still to be done.
fn Search.shortlist(
  self,
  chosen: [Proposal],
  standing: [Mixture],
  edit rng: Rng,
) -> List<Proposal> {
  replies = chosen.map(it => reply_in(it.answer))

  // These two come first, since ruling out some rivals takes speeches that she cuts off.
  if not replies.has(:approving) { return @getting(:approving, edit rng) }
  if not replies.has(:waiting) { return @getting(:waiting, edit rng) }

  if rng.choice(standing) is some(rival) { return @ruling_out(rival, edit rng) }
  if not replies.has(:cutting_in) { return @getting(:cutting_in, edit rng) }

  // The dare has all that it needs, so any reply will do.
  reply = rng.choice(Reply.all) else panic("there are three replies")
  @getting(reply, edit rng)
}

fn Search.getting(self, reply: Reply, edit rng: Rng) -> List<Proposal> {
  @disputes(@rivals, it => reply_in(it.answer) == reply and @is_fresh(it), edit rng)
}

// A notebook can hold every opening that rules a rival out. One of them then has to come again,
// since otherwise a fox who went by that rival would get all seven.
fn Search.ruling_out(self, rival: Mixture, edit rng: Rng) -> List<Proposal> {
  fresh = @disputes([rival], it => @is_fresh(it), edit rng)
  if not fresh.is_empty() { return fresh }
  if @untried_treasure(rival) is some(proposal) { return [proposal] }
  @disputes([rival], it => not @spoken.has(it.speech), edit rng)
}

// A few random speeches, each of which she and one of these rivals would answer differently.
fn Search.disputes(
  self,
  rivals: [Mixture],
  is_wanted: fn(Proposal) -> Bool,
  edit rng: Rng,
) -> List<Proposal> {
  var found = List<Proposal>()
  for _ in 0..most_tries {
    rival = rivals[rng.below(rivals.size)]
    author = if rng.chance(0.5) { @hers } else { rival }
    speech = near_compliment(author.grammar, edit rng) else continue
    proposal = @disputed_by(rival, speech) else continue
    if is_wanted(proposal) { found.push(proposal) }
    if found.size == shortlist_size { break }
  }

  found
}

// If her greeting comes last, there may be just a few hundred ways to reach a wrong treasure, and
// chance won't find the last few. So this goes through her remarks in order, from the shortest.
fn Search.untried_treasure(self, rival: Mixture) -> Proposal? {
  var pending = Deque<(List<Word>, List<Symbol>)>()
  pending.push_back(([], [:phrase(:vow)]))
  for _ in 0..most_steps {
    (said, owed) = try pending.pop_front()
    if owed.is_empty() or said.size >= longest_posed { continue }
    rest = owed[1..]
    match owed[0] {
      :one_of(choice) => {
        for word in choice { pending.push_back((said + [word], rest)) }
        if choice[0].kind != :treasure { continue }
        for word in Kind.treasure.words() {
          slip = (copy said) + [word]
          if choice.has(word) or @spoken.has(slip) { continue }
          if @disputed_by(rival, slip) is some(proposal) { return proposal }
        }
      }
      :phrase(phrase) => for rule in @hers.grammar.rules {
        if rule.phrase == phrase { pending.push_back((said, rule.body + rest)) }
      }
      :maybe(phrase) => {
        pending.push_back((said, rest))
        pending.push_back((said, [Symbol.phrase(phrase)] + rest))
      }
    }
  }

  none
}

// Returns none unless the two answer differently, and one of them listens to the end.
fn Search.disputed_by(self, rival: Mixture, speech: [Word]) -> Proposal? {
  (answer, other) = (judge(@hers.grammar, speech), judge(rival.grammar, speech))
  if answer == other { return none }
  if answer is not :interrupted(_) { return Proposal { speech, answer, listener: @hers.taste } }
  if other is :interrupted(_) { none } else { Proposal { speech, answer, listener: rival.taste } }
}

// A speech that begins with a refused opening would get just as far as that one did.
fn Search.is_fresh(self, proposal: Proposal) -> Bool {
  not @spoken.has(proposal.answer.spoken(proposal.speech))
}

// A compliment by this grammar, which may have one word changed for another of its kind, and may
// stop a little short.
fn near_compliment(grammar: Grammar, edit rng: Rng) -> List<Word>? {
  var speech = try derive(grammar, longest_posed, edit rng)
  if rng.chance(0.4) {
    at = rng.below(speech.size)
    speech[at] = try rng.choice(speech[at].kind.words())
  }

  if rng.chance(0.3) { speech.truncate(max(speech.size - rng.between(1, 3), 2)) }
  speech
}
