# How to Flatter a Crow

This is a word puzzle for people who like working out a hidden grammar. You're the fox, the crow has
the cheese, and she has secret rules for how praise should be phrased. You string word tiles
together, and she preens until the first word that can't belong to a compliment. Work out her rules
from where she stops you, and then make a speech that has her three favorite words. She'll open her
beak, and a magpie will dare you to show that it wasn't luck.

## Play a first crow

The game is a web page written in Stet. With Stet installed, run this in the project's folder, and open
the address that it prints:

    stet run --watch

A new player meets Miss Pinfeather, who wants to hear "peerless", "elegant" and "midnight". Type each
of these speeches in the field, or click its tiles, and press **Speak**. Press **Clear** before the next.

| You say | The page answers |
|-|-|
| O Crow | A proper compliment! But she still longs to hear “peerless”, “elegant” and “midnight”. |
| O Crow Duchess | She cuts you off at word 3, “Duchess”. No ending could save that. |
| O elegant Crow | So far, so good. She leans in and waits for the rest. |

What is she waiting for? Try more short speeches, or ask the wren for a hint, which costs cheese.

**Spoiler: the rest of this section solves her.** She wants one title for every boast.

| You say | The page answers |
|-|-|
| O elegant Crow Duchess | A proper compliment! But she still longs to hear “peerless” and “midnight”. |
| O elegant peerless Crow Duchess Empress your gaze is darker than midnight | Overcome, she opens her beak to sing, and down comes the cheese. |

That took five speeches and no hints, so you get all three wedges. Accept the magpie's dare, or press
**Next crow**.

## What is proved, and what is only tested

The three rules of [the brief](SPEC.md) are **proved**, for every grammar that the program can hold
and for speeches of any length:

1. She interrupts at exactly the first word after which no acceptable ending exists, and otherwise
   not at all (`judge`, `Puzzle.hear`).
2. Any speech that fits her grammar and has the required words wins, and no other does (`Puzzle.hear`).
3. The required words are three different words from a speech that her grammar derives, so every
   puzzle can be won (`derive`, `Puzzle`, `can_be_won`).

An ending is acceptable if it fits her grammar, whatever the required words, as `accepts` in
[grammar.stet](site/src/rules/grammar.stet) defines. Short speeches are how you probe her, so she lets
you finish a proper compliment that can no longer win.

Much of the notebook, the score, the mumble and the dare is proved too. In [the rules](#the-rules)
below, those parts are marked **Proved** and name their claims, and nothing else is proved. The proofs
stop in these places:

- They don't rule out a panic.
- They take her grammar as given, and don't say that it matches her habits or the wren's hints. Those
  of the dare also take on trust that every mixture of habits has a grammar, and which give her tiles.
- They cover one game, up to when you start the crow over.
- They don't cover typing, what the page shows, or the browser's storage. So they don't say that a
  speech is saved at all, that it's saved for the right crow, or that nothing else changes what's saved.
- The claims in app.stet and the diagram's limit are about the page itself, and rest on Stet's
  experimental model of pages.

So her habits, the hints, par, typing, dragging, the diagram, saving and all that the page shows are
**only tested**. [How it's tested](#how-its-tested) says how far, and what nobody has tried.

## The rules

**Spoiler: from here on, a few lines hint at the habits that crows can have.**

The *draft* is the speech that you're putting together, and an *opening* is a speech's first words.

### The crows

Eight resident crows bring in the habits a few at a time. Wild crows mix them, and there's one for
each day. The address names the crow, as in `?crow=4242`, so you can send one to a friend. A number
always gives the same name, habits and required words.

Each time a crow's puzzle is made, the page checks that her grammar has no dead end, left recursion,
empty rule or empty choice of words, and that no rule asks for a mumble. It panics if that check
fails, or if it finds no puzzle within 20,000 derivations.

**Proved:**

- A puzzle has the grammar that its crow's habits give, and required words of the kinds that she
  demands (`Crow.puzzle`, `Puzzle.draw`, `Grammar.of`).
- Her tiles are just the words that her rules mention. With the mumble, they can spell every
  acceptable speech (`Puzzle.tiles`, `can_be_spelled`).

### Tiles and speaking

In the draft, click a tile to remove it, drag it to move it, or click a gap to insert there. A finger
lifts a tile by resting on it, and letting go of a lifted tile never removes it. A tile that she refuses
is picked out for your next word to replace.

A speech counts from its first word, but that tab shows no result until she answers, even in the list
of crows. Editing the draft or going to another crow ends the speech early.

**Proved:** Left and Right go to the nearest gap on their side, from a gap or from a tile that's picked
out. They stop at the ends, and change no tile (`Draft.step_left`, `Draft.step_right`).

### Typing

A space finishes a typed word, and so does any of `, . ! ? ; :` or a double quotation mark, straight or
curly. Whatever finishes a word takes the highlighted suggestion, even once you've left the field.
That's the first one, unless you've moved the highlight since your last letter or Escape.

Typing, pasting or deleting letters anywhere in the field changes nothing else, there or in the draft.
The text waits until you next finish a word, and is then taken up to the first word that has no tile.
The rest stays in the field. Whenever it stops Speak or Enter, the line above the draft says why, even
at a crow that you've won.

A tile that you click while typing finishes your word if it can, and otherwise comes after it. Of
several words that are waiting, it can finish only the last, and only if no space follows that.

Any stray character is refused, including a tab or a no-break space. Only a tab that comes before a
word's first letter is passed over. What an input method such as dictation commits counts once, as if
you had pasted it, and what it revises or cancels before then doesn't count.

### The notebook

Click a speech in the notebook to go on from the words that she liked. The notebook also marks the
draft, and strikes out tiles in the tray. While you're typing a word, only tiles that would finish it
are struck out.

**Proved:**

- Outside a dare, the notebook takes any speech that doesn't have two mumbles (`play`).
- Noting a new speech puts it at the end, and noting a repeated one changes nothing (`Notes.record`).
  That every turn notes its speech this way is only tested.
- The page notes only the words that you got to say, so an interrupted speech is saved up to the word
  that she refused. Judged afresh, it gets the answer that the whole speech got (app.stet,
  `Entry.spoken`, `spoken_gets_same_answer`).
- The notebook has the saved speeches in order, each with the answer that the brief's first two rules
  give it (`Notebook`, `Notebook.new`).
- A word of the draft is marked as heard, or as refused, exactly if the notebook shows her taking it
  that way after the same opening. The words after a refused one are marked as wasted. An opening
  that's marked as heard can still be finished, and one that's marked as refused can't
  (`Notebook.precedent`, `Precedent.mark`).
- The tiles to strike out are exactly those that she has refused where the next tile would land. None
  of them could lead to a compliment there (`Notebook.refused_after`, `Draft.add`).

### The mumble

At every crow, the tray ends with a blank tile, "mumble". It stands for one word, and the page never
says which. You click, type, move and remove it like any tile, also after a win. It's the last
suggestion, so "m" gives "midnight". A speech with it can win, and scores like any other.

While the draft has a mumble, the tile is disabled. A second that's typed or pasted stays in the field
with whatever follows it, and the page says why. Once the first is gone, whatever finishes a typed word
takes that text too. A mumble that she has just refused can be typed over.

The notebook, the marks and the diagram treat it as a word of its own. So what she made of a mumble
marks no other word, and no arch begins or ends at one.

**Proved:**

- A speech with a mumble fits her grammar exactly if it does with one of her tiles in that place. If
  she listens on, it can be finished without another (`a_mumble_is_one_tile`, `no_ending_needs_a_mumble`).
- A speech without a mumble is judged by its very words (`a_clear_speech_is_taken_literally`).
- A mumble never counts as one of her three words, even where nothing else would fit. A winning speech
  has all three with its mumble taken out (`a_mumble_is_none_of_the_three`).
- A draft never has two mumbles, and takes any other word (`Draft`, `Draft.add`).
- The speech that the wren tells has no mumble (`Puzzle`).

### Winning

Par is a rule of thumb: four speeches, and four more for each of her quirks, even one that can be
dodged. A repeated speech isn't counted against it again.

A win draws a diagram of how your speech nests, if it has at most 250 words. On a phone, the diagram's
words are at least 14 pixels. At any width, if it doesn't all fit, the page says so, and it scrolls
sideways by touch or with the arrow keys.

Except during a dare, you can go on speaking to a crow that you've won. The wren's hints stay readable,
but she tells no more. Starting a crow over erases her notebook, win, dare and feather, and only those
of the game that you were asked about.

**Proved:**

- She's won exactly if some saved speech wins, and the first that does is scored. It earns three wedges
  with no hints and no more speeches than par, two with no hints, and otherwise one (`win_in`).
- A turn wins a crow who still has her cheese exactly if its speech wins and the notebook takes it
  (`a_turn_wins_fairly`).
- No later speech, hint, acceptance, call or giving up changes a win's wedges, count or speech
  (`a_win_stands`).
- The page starts a crow over only after you've answered yes, and never tries to draw a speech that's
  too long (app.stet, `outline_of`).

### The magpie's dare

After a win, the magpie dares you to foretell how the crow will take seven speeches. You can accept,
come back later, or ask to see her rules, which gives up the dare. Her rules stay hidden until the dare
is over, and her seventh answer brings them with your score.

For each speech, you call the word at which she'll cut in, or that she'll wait for more, or that it's a
whole compliment. A call counts once it's confirmed, in whichever tab, but that tab shows no result
until she answers. The line that says how it went is green if it was right and red if it was wrong,
whatever her answer. The speeches so far stay readable, with your calls and her answers. You can give up
until the seventh call is confirmed, and that takes them away.

The seven are drawn at random when you accept, and use only her tiles. None is in the notebook. Nor does
one begin with an opening that the notebook shows her refusing, unless nothing else pins her down. If
her greeting comes last, there may be only 441 ways to reach a wrong treasure, and a notebook can hold
them all.

**Proved,** where a *mixture* is any combination of the game's habits that gives her tiles:

- The seven are all different, have at most 24 words and no mumble, and get each of the three answers.
  None begins with the opening at which she cuts off another. Some mixture would listen to the end of
  each, and every mixture but hers answers at least one differently (`pose`, `mixtures_like`). The
  search for them isn't proved. All this is checked each time you accept, and the page panics if the
  magpie finds no fair seven in 200 attempts.
- A dare begins only when a winner accepts it, and only once. No speech enters the notebook while it's
  under way, and it doesn't change once it's over (`play`).
- You call the speeches in order, once each. A call changes neither the speeches nor your earlier calls
  (`play`).
- The right call is the answer that she'd give you for that speech, whatever the required words
  (`Round.new`, `Dare.rounds`).
- The feather takes seven right calls and no hints. Calling by her own mixture earns it, and calling by
  any other doesn't (`Dare.earns_feather`, `only_her_mixture_earns_the_feather`).
- The page gives up a dare only after you've answered yes (app.stet).

### Saving

Notebooks, hints and dares are saved in the browser, and outlast its being killed. Each crow's draft is
saved too, though a kill may undo its last edits. If two tabs edit one draft, the later edit is kept. If
two tabs save within a few milliseconds, one change may be lost, even a winning speech or a call.

If the saved games can't be read, a notice says so until it's dismissed or the page is left, and play
goes on. The next save moves their text to "flatter-a-crow.unread", or ".unread.2" and so on. An
unreadable draft gets no notice. Nor does a readable save with fields that this version doesn't know.
The next save drops those, and keeps the old text in "flatter-a-crow.replaced".

Earlier versions affect your saves in three ways:

- The first version's save is carried on. If it can't be read, it gets the notice only while it's the
  one in use, and its text stays where it is.
- A dare that an earlier version drew keeps its speeches, even if two are cut off at the same opening.
- A version from before the mumble can't read a save that has one, and playing on it can set those
  games aside.

## How it's tested

- **Her habits.** [plain_crow.tests](site/src/rules/plain_crow.tests) states them again, by counting and
  without a grammar. All 11,520 mixtures are compared with it on one speech and three slips. Random
  mixtures are compared on every possible next word, all along a random speech, and with a mumble at
  every place in one.
- **The hints.** Their pairs of words are compared with that plain crow's. Of the other sentences, only
  a few words are checked.
- **The crows.** crows.tests pins the first 100,000, the daily ones from 2027 to 2056, and 1,000 others.
  Each of those finds a puzzle, and each sort of wild crow finds at least 40 within the search's limit.
  All 99,999,999 numbers found theirs in one native run, which is too slow for a test.
- **The dare.** The mixtures that it counts are compared with those whose grammars give her tiles. The
  magpie finds a fair dare, as the plain crow sees it, 150 times for each resident and for about 130
  other mixtures. One run, too slow for a test, did so for all 11,520. Her speeches are new even to a
  notebook of over 2,000, and each answer turns up at each of the seven places.
- **The page.** Tests play it and read back what it shows, also in a tab that's behind the times. They
  stand in for a killed browser by wiping the areas that one can lose. [A script](test/composing.mjs)
  tries input methods in Chromium.

Stet's pages are experimental, and this one has been tried only in Chromium. It doesn't support forced
colors, such as Windows' high contrast. Touch and input methods are Chromium's emulation, and haven't
been tried on a real phone. The dare is tested by keyboard, by touch and by its controls' names, but not
with a real screen reader. Par hasn't been tried on players.

Tests play the sounds, but nothing checks how they sound. Nor can they read styles, so they take the
diagram's font size and the line's colors on trust, and can't tell that only one suggestion looks
highlighted.

Timed by hand, accepting a dare took up to 0.5 seconds for a crow with 4,000 mixtures, 0.7 with a
notebook of 2,000 speeches, and 1 to 2 for that crow with the processor slowed four times.

## The code

    stet test           # runs the tests; --scripts adds those in test/
    stet prove          # proves the claims
    stet release        # writes the site to site/dist

| In site/src | What it has |
|-|-|
| rules/ | The rules, with no vars or views. Start with grammar, listening, taste and puzzle. typing says what the field's text means, and the dare is in dare, moves, posing and proposing. lemmas, mumbling, winning and feather have only proofs. |
| visit | One crow's state. It joins game (how things stand), desk (the draft and the field's text), word_field (typing), recital (a speech being said), spotlight (what the line and the picture tell of) and confirmations (the two dialogs). |
| progress, travel | What's saved, and which crow is showing. |
| art/ | The SVG picture. |
| The rest | Mostly views, each with its own style sheet. |

A rule's tests are beside the module that has it, so typing is in word_field.tests, dragging in
speech_line.tests and storage in progress.tests. The helpers that they share are in playing.tests and
rules/speeches.tests.

A crow's number decides her habits and her required words, and saved speeches are judged afresh. So a
change to the rules' order or to the random draws changes people's puzzles, and crows.tests then fails.

The page uses Stet's look, icons, dialog, combobox, toasts, tooltips and extra/sortable. It leaves out
extra/data_table, since the notebook and the dare's calls are lists of sentences with nothing to sort or
filter; shortcuts, since its few keys belong to one field; and extra/zoomable, since it would open with
the whole diagram shrunk to fit.
