// The magpie's search for speeches on which the crow would disagree with her rivals, which are the
// mixtures that are one habit away from hers. None of this is proved, since posing.stet checks it.
import random { Rng }
import ./deriving { derive }
import ./grammar { Grammar }
import ./listening { Verdict, judge }
import ./mixtures { habits_apart, mixtures_like }
import ./notebook { Notebook }
import ./posing { dare_size, longest_posed }
import ./taste { Taste }
import ./words { Word }

// Each place goes to the most telling of a few speeches, so that seven are enough.
const shortlist_size = 3
const most_drafts = 1000

// `answer` is the crow's, and `listener` is a mixture that would listen to the end.
pub data Proposal { speech: List<Word>, answer: Verdict, listener: Taste }

data Mixture { taste: Taste, grammar: Grammar }

// `spoken` has the notebook's speeches, as far as each one got.
pub type Search { hers: Mixture, rivals: List<Mixture>, spoken: Set<List<Word>> }

pub fn Search.new(taste: Taste, notebook: Notebook) -> Search {
  rivals = mixtures_like(taste).filter(other => habits_apart(taste, other) == 1)
  Search {
    hers: Mixture { taste, grammar: taste.grammar() },
    rivals: rivals.map(other => Mixture { taste: other, grammar: other.grammar() }),
    spoken: Set.of(notebook.entries.map(entry => entry.spoken().list())),
  }
}

type Reply = cutting_in | waiting | approving

table reply_in(answer: Verdict) -> Reply {
  :interrupted(_) => :cutting_in
  :unfinished     => :waiting
  :complete       => :approving
}

// Returns none if the seven that it tried leave some rival standing.
pub fn Search.propose(self, edit rng: Rng) -> List<Proposal>? {
  var chosen = List<Proposal>(), standing = copy @rivals
  while chosen.size < dare_size {
    // Some rivals can be ruled out only by speeches that she cuts off, so the others come first.
    missing = [Reply.approving, :waiting, :cutting_in]
      .first_where(reply => not chosen.any(it => reply_in(it.answer) == reply))
    var shortlist = List<Proposal>()
    for _ in 0..shortlist_size {
      shortlist.push(if missing is none | some(:cutting_in) and rng.choice(standing) is some(rival) {
        try @dispute([rival], Reply.all, edit rng)
      } else {
        try @dispute(@rivals, [missing else try rng.choice(Reply.all)], edit rng)
      })
    }

    best = try shortlist.min_by(it => standing.count(rival => rival.agrees_on(it)))
    standing.retain(rival => rival.agrees_on(best))
    if not chosen.any(it => it.speech == best.speech) { chosen.push(best) }
  }

  if standing.is_empty() { chosen } else { none }
}

fn Mixture.agrees_on(self, proposal: Proposal) -> Bool {
  judge(@grammar, proposal.speech) == proposal.answer
}

// A fresh speech that gets one of these replies from her, and another answer from one of these
// rivals.
fn Search.dispute(self, rivals: [Mixture], replies: [Reply], edit rng: Rng) -> Proposal? {
  for _ in 0..most_drafts {
    rival = rivals[rng.below(rivals.size)]
    speech = draft(if rng.chance(0.5) { @hers.grammar } else { rival.grammar }, edit rng)
      else continue
    proposal = @disputed_by(rival, speech) else continue
    if replies.has(reply_in(proposal.answer)) and @is_fresh(proposal) { return proposal }
  }

  none
}

// Returns none unless the two answer differently, and one of them listens to the end.
fn Search.disputed_by(self, rival: Mixture, speech: [Word]) -> Proposal? {
  (answer, other) = (judge(@hers.grammar, speech), judge(rival.grammar, speech))
  if answer == other { return none }
  if answer is not :interrupted(_) { return Proposal { speech, answer, listener: @hers.taste } }
  if other is :interrupted(_) { none } else { Proposal { speech, answer, listener: rival.taste } }
}

// A speech that begins with a refused opening would get just as far as that one did.
fn Search.is_fresh(self, proposal: Proposal) -> Bool {
  end = if proposal.answer is :interrupted(at) { at + 1 } else { proposal.speech.size }
  not @spoken.has(proposal.speech[..end])
}

// A compliment by this grammar, which may have one word changed for another of its kind, and may
// stop a little short.
fn draft(grammar: Grammar, edit rng: Rng) -> List<Word>? {
  var speech = try derive(grammar, longest_posed, edit rng)
  if rng.chance(0.4) {
    at = rng.below(speech.size)
    speech[at] = try rng.choice(speech[at].kind.words())
  }

  if rng.chance(0.3) { speech.truncate(max(speech.size - rng.between(1, 3), 2)) }
  speech
}
