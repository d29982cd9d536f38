# How to Flatter a Crow

A word puzzle. You're the fox, the crow has the cheese, and she has a secret grammar of praise.
String word tiles together and she preens, until the first word that can't belong to a compliment.
Work out her rules from where she stops you. Then make a speech that has her three favorite words,
and she'll open her beak.

It's a web page written in Stet, whose pages are experimental. It has only been tried in Chromium.

    stet run --watch    # serves the page, and prints its address
    stet test           # runs the tests, some of them in Chromium
    stet prove          # proves the claims
    stet release        # writes the site to site/dist

## Playing

- Click tiles or type words, and press **Speak**. In your speech, click a tile to remove it, drag it
  to move it, or click a gap to insert there.
- The notebook keeps every speech and her answer. Click one to go on from the words that she liked.
- A win earns three wedges with no hints and no more speeches than par, two with no hints, and
  otherwise one. A repeated speech isn't counted again. A win also shows her rules, and draws how
  your speech nests.
- Eight resident crows bring in the habits a few at a time. Wild crows mix them, and there's one for
  each day. The address names the crow, as in `?crow=4242`, so you can send one to a friend.
- Notebooks and hints are saved in the browser. A draft that hasn't been spoken isn't.

## The rules that it keeps

"Acceptable" means that her grammar derives the speech, as `accepts` in
[grammar.stet](site/src/rules/grammar.stet) defines. It doesn't take the required words into account,
so she lets you finish a proper compliment that can no longer have them. These are **proved**, for
every grammar that the program can hold, and speeches of any length:

| Rule | Where |
|-|-|
| She interrupts at exactly the first word after which no acceptable ending exists, and otherwise not at all. | `judge`, `Puzzle.hear` |
| Any speech that fits her grammar and has the required words wins, and no other does. | `Puzzle.hear` |
| The required words are three different words from a speech that her grammar derives, so every puzzle can be won. | `derive`, `Puzzle`, `can_be_won` |
| An opening that the notebook marks as heard can still be finished, and one that it marks as refused can't. | `Notebook.precedent` |

The proofs are about calls that return, and don't rule out a panic. These are **only tested**:

- Each taste becomes the grammar that was intended, and the hints describe it correctly.
- A puzzle is found for each crow. The search gives up after 20,000 derivations, where the wordiest
  tastes that were measured need about 200.
- The tray has the tiles that a win needs, and strikes out the right ones.
- The notebook marks all that you've found out, and nothing that you haven't.
- Editing, typing, scoring, saving, the diagram, and everything that the page shows.

Tests play the sounds, but nothing checks how they sound. Par is a rule of thumb, four speeches and
four more for each quirk, and hasn't been tried on players.

## The code

| In site/src | |
|-|-|
| rules/ | The rules, with no vars or views. Start with grammar, listening, taste and puzzle. |
| visit, progress, travel | The state: one crow's game, what's saved, and which crow is showing. |
| art/ | The SVG picture. |
| The rest | Mostly views, each with its own style sheet. |

A crow's number decides her taste and her required words, and saved speeches are judged afresh. So a
change to the rules' order or to the random draws changes people's puzzles. crows.tests pins some.

It uses Stet's look, icons, dialog, combobox, tooltips and extra/sortable. It leaves out
extra/data_table, since the notebook is a list of sentences with nothing to sort or filter;
shortcuts, since its few keys belong to one field; and toasts, since her answer has to stay in view.
