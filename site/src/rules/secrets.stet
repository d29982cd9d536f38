// A crow's taste in plain English. The wren passes these on, and a winner is shown them all.
import ./taste { Comparisons, Greeting, Pairing, Taste, Titles }
import ./words { Kind }

// A secret is a quirk if an easygoing crow wouldn't have it.
pub data Secret { key text: Text, is_quirk: Bool }

// Her quirks come first, since they're the most use as hints.
pub fn secrets_of(taste: Taste) -> List<Secret> {
  var secrets: List<Secret> = [
    Secret { text: on_titles(taste.titles), is_quirk: taste.titles != :unlimited },
    Secret { text: on_comparisons(taste.comparisons), is_quirk: taste.comparisons != :listed },
    Secret { text: on_treasures(taste.treasures), is_quirk: taste.treasures != :free },
    Secret { text: on_greeting(taste.greeting), is_quirk: taste.greeting != :first },
  ]

  if taste.oaths is some(oaths) {
    secrets.push(Secret { text: on_oaths(oaths), is_quirk: true })
  }

  if taste.asides is some(asides) {
    secrets.push(Secret { text: on_asides(asides), is_quirk: true })
  }

  secrets.sorted_by(secret => not secret.is_quirk)
}

fn on_greeting(greeting: Greeting) -> Text {
  "A speech is a greeting (“O … Crow …”), a remark on a charm (“your voice is …”), or both, with the greeting {greeting.name}."
}

fn on_titles(titles: Titles) -> Text {
  "Boasts go before “Crow” and titles after, " + match titles {
    :unlimited => "as many of each as you like."
    :one_each(pairing) => "one title for every boast{inside_out(pairing, :boast, :title)}."
    :two_each => "two titles for every boast."
    :one_for_two => "one title for every two boasts."
  }
}

table on_comparisons(comparisons: Comparisons) -> Str {
  :listed  => "Comparisons are joined by “and”: “sweeter than … and darker than …”."
  :paired  => "Comparisons come in pairs: “sweeter than … yet darker than …”. Pairs are joined by “and”."
  :stacked => "All comparisons share one “than”: “sweeter and darker than … and …”. Each gets a treasure, in mirror order."
  :doubled => "She wants two comparisons, joined by “yet”. Each “far” before the first calls for two before the second."
}

fn on_treasures(pairing: Pairing) -> Text {
  if pairing == :free { return "Any treasure suits any comparison." }
  "A treasure must suit its comparison ({couples(pairing, :comparison, :treasure)})."
}

fn on_oaths(pairing: Pairing) -> Text {
  "A remark must open with one oath or more, and close with a seal for each{inside_out(pairing, :oath, :seal)}."
}

fn on_asides(pairing: Pairing) -> Text {
  "A charm may have admirers: “voice which poets whom kings …”. Each then needs a passion{inside_out(pairing, :admirer, :passion)}."
}

fn inside_out(pairing: Pairing, openers: Kind, closers: Kind) -> Text {
  if pairing == :free { "" } else { ", in mirror order ({couples(pairing, openers, closers)})" }
}

fn couples(pairing: Pairing, openers: Kind, closers: Kind) -> Text {
  pairing.matches(openers, closers)
    .map(it => "{it.opener.text} → {it.closers.map(word => word.text).join(" or ")}")
    .join(", ")
}
