// The crows of the wood. A crow's number settles everything about her, so a link or a saved
// notebook needs nothing else to find her again.
import random { Rng }
import time
import ./puzzle { Puzzle }
import ./taste { Comparisons, Pairing, Taste, Titles }
import ./words { Kind }

// The first few numbers are the residents, and the rest are wild. Eight digits can spell a date.
pub type CrowNumber = Int where 1 <= it <= highest_number
pub const highest_number = 99_999_999

pub type Hat = bow | boater | tiara | wig | top_hat | mortarboard | plume | crown
pub type Sky = morning | noon | autumn | dusk | night

pub data Crow {
  key number: CrowNumber,
  name: Text,
  rumor: Text,
  cheese: Text,
  hat: Hat,
  sky: Sky,
  taste: Taste,
  // The kinds of her required words. They draw out some of her quirks, but others can be dodged.
  demands: [Kind; 3],
}

pub fn Crow.numbered(number: CrowNumber) -> Crow {
  // Her notebook is saved under this number, so no two crows share one.
  claim result.number == number

  residents.first_where(crow => crow.number == number) else wild(number)
}

pub fn Crow.puzzle(self) -> Puzzle {
  claim identical(result.grammar, @taste.grammar())
  claim result.required.map(word => word.kind) == @demands

  var rng = random.stream(@number, 0)
  Puzzle.draw(@taste.grammar(), @demands, edit rng)
    else panic("a crow demands words that she won't hear")
}

pub fn number_of_the_day(day: time.Date) -> CrowNumber? {
  CrowNumber.of(Int(day.year) * 10_000 + Int(day.month) * 100 + Int(day.day))
}

// The residents bring in the habits a few at a time, from the easiest to the hardest.
pub const residents: List<Crow> = [
  Crow {
    number: 1,
    name: "Miss Pinfeather",
    rumor: "She has just learned to count, and counts everything.",
    cheese: "Cheddar",
    hat: :bow,
    sky: :morning,
    taste: Taste { titles: :one_each(:free) },
    demands: [:boast, :boast, :treasure],
  },
  Crow {
    number: 2,
    name: "Mrs. Twopenny",
    rumor: "She has two wings and two feet, and sees no reason to stop there.",
    cheese: "Double Gloucester",
    hat: :boater,
    sky: :noon,
    taste: Taste { comparisons: :paired, treasures: :natural },
    demands: [:treasure, :treasure, :treasure],
  },
  Crow {
    number: 3,
    name: "Lady Lavinia Larchleigh",
    rumor: "She loves her initials almost as much as her mirror.",
    cheese: "Lancashire",
    hat: :tiara,
    sky: :dusk,
    taste: Taste { titles: :one_each(:natural), treasures: :natural },
    demands: [:boast, :boast, :treasure],
  },
  Crow {
    number: 4,
    name: "Justice Rookwood",
    rumor: "She hears nothing that isn’t sworn, and leaves no case unclosed.",
    cheese: "Stilton",
    hat: :wig,
    sky: :autumn,
    taste: Taste { titles: :one_for_two, oaths: :natural },
    demands: [:title, :oath, :oath],
  },
  Crow {
    number: 5,
    name: "Madame Corbeau",
    rumor: "She keeps like with like, and saves the best for last.",
    cheese: "Comté",
    hat: :top_hat,
    sky: :night,
    taste: Taste { greeting: :last, comparisons: :stacked, treasures: :natural },
    demands: [:comparison, :comparison, :title],
  },
  Crow {
    number: 6,
    name: "Professor Quill",
    rumor: "She can’t abide a cliché, and always asks who admires her admirers.",
    cheese: "Emmental",
    hat: :mortarboard,
    sky: :autumn,
    taste: Taste { treasures: :unnatural, asides: :free },
    demands: [:boast, :admirer, :admirer],
  },
  Crow {
    number: 7,
    name: "La Cornacchia",
    rumor: "Whatever you give a diva, she wants twice as much of it afterward.",
    cheese: "Pecorino",
    hat: :plume,
    sky: :dusk,
    taste: Taste { titles: :two_each, comparisons: :doubled },
    demands: [:boast, :boast, :stress],
  },
  Crow {
    number: 8,
    name: "Queen Morrigan",
    rumor: "She has heard it all before, and has shuffled it.",
    cheese: "Royal Gouda",
    hat: :crown,
    sky: :night,
    taste: Taste {
      titles: :one_each(:shifted_once),
      comparisons: :paired,
      treasures: :shifted_twice,
      asides: :shifted_once,
      oaths: :shifted_twice,
    },
    demands: [:boast, :admirer, :admirer],
  },
]

const honorifics: List<Text> = [
  "Aunt", "Baroness", "Countess", "Dame", "Doctor", "Lady", "Madame", "Widow",
]

const name_starts: List<Text> = [
  "Ash", "Black", "Bramble", "Cinder", "Ink", "Nettle", "Sloe", "Soot", "Thistle",
]

const name_ends: List<Text> = [
  "beak", "bough", "claw", "crest", "feather", "perch", "quill", "wing",
]

const cheeses: List<Text> = ["Edam", "Gruyère", "Havarti", "Jarlsberg", "Manchego", "Wensleydale"]

fn wild(number: CrowNumber) -> Crow {
  var rng = random.stream(number, 1)
  taste = wild_taste(edit rng)
  demands = demands_for(taste, edit rng)
  honorific = pick(honorifics, edit rng)
  surname = pick(name_starts, edit rng) + pick(name_ends, edit rng)
  Crow {
    number,
    name: "{honorific} {surname}",
    rumor: "She’s a stranger here, and could have any of the residents’ habits.",
    cheese: pick(cheeses, edit rng),
    hat: pick(Hat.all, edit rng),
    sky: pick(Sky.all, edit rng),
    taste,
    demands,
  }
}

// A wild crow always counts her titles, so her grammar always nests.
fn wild_taste(edit rng: Rng) -> Taste {
  titles =
    Pairing.all.map(pairing => Titles.one_each(pairing)) + [Titles.two_each, Titles.one_for_two]
  Taste {
    greeting: if rng.below(4) == 0 { :last } else { :first },
    titles: pick(titles, edit rng),
    comparisons: pick(Comparisons.all, edit rng),
    treasures: pick(Pairing.all, edit rng),
    asides: if rng.below(2) == 0 { pick(Pairing.all, edit rng) } else { none },
    oaths: if rng.below(2) == 0 { pick(Pairing.all, edit rng) } else { none },
  }
}

// One kind that nests is asked for twice. The third word comes from the other half of the speech.
fn demands_for(taste: Taste, edit rng: Rng) -> [Kind; 3] {
  var nesting: List<Kind> = [:boast]
  if taste.comparisons is :stacked { nesting.push(:comparison) }
  if taste.asides is not none { nesting.push(:admirer) }
  if taste.oaths is not none { nesting.push(:oath) }

  twice = pick(nesting, edit rng)
  if twice != :boast { return [:boast, twice, twice] }
  if taste.comparisons is :doubled { return [:boast, :boast, :stress] }
  [:boast, :boast, if taste.asides is none { :treasure } else { :admirer }]
}

// Unlike `choice`, `below` is promised to give the same numbers in later releases of Stet.
fn pick<T: Copy>(choices: [T], edit rng: Rng) -> T { choices[rng.below(choices.size)] }
