import ./rules/listening { Verdict }
import ./rules/puzzle { Outcome }

// She has a cheese in her beak, so she can only murmur until she forgets herself.
pub table Mood | murmur: Str | description: Str {
  watching     | ""          | "holds her cheese and eyes the fox"
  preening     | ""          | "preens"
  offended     | "Mmph!"     | "is offended"
  waiting      | "Mm-hm?"    | "waits for more"
  pleased      | "Mmmm."     | "is pleased, but keeps her beak shut"
  singing      | "CAW!"      | "sings, and has dropped her cheese"
}

pub fn Mood.describe(self, has_cheese: Bool) -> Str {
  if self == :watching and not has_cheese {
    "eyes the fox, who has her cheese"
  } else {
    @description
  }
}

pub table mood_after(outcome: Outcome) -> Mood {
  :interrupted(_) => :offended
  :unfinished     => :waiting
  :lacking        => :pleased
  :won            => :singing
}

// She never sings for the magpie, even if a speech has her three words.
pub table mood_after_dared(answer: Verdict) -> Mood {
  :interrupted(_) => :offended
  :unfinished     => :waiting
  :complete       => :pleased
}
