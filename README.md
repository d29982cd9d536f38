# How to Flatter a Crow

A word puzzle. You're the fox, the crow has the cheese, and she has a secret grammar of praise.
String word tiles together and she preens, until the first word that can't belong to a compliment.
Work out her rules from where she stops you. Then make a speech that has her three favorite words,
and she'll open her beak. Then a magpie dares you to show that you really know them.

It's a web page written in Stet, whose pages are experimental. It has only been tried in Chromium, and
it doesn't support forced colors, such as Windows' high contrast.

    stet run --watch    # serves the page, and prints its address
    stet test           # runs the tests, some of them in Chromium; --scripts adds those in test/
    stet prove          # proves the claims
    stet release        # writes the site to site/dist

## Playing

- Click tiles or type words, and press **Speak**. In your speech, click a tile to remove it, drag it
  to move it, or click a gap to insert there. A finger lifts a tile by resting on it. Letting go of a
  lifted tile never removes it.
- A space finishes a typed word, and so does any of `, . ! ? ; :` or a double quotation mark, straight
  or curly. Any other stray character is refused, and that includes a tab character or a no-break
  space. Only a tab that comes before a word's first letter is passed over.
- Typing, pasting or deleting letters anywhere in the field changes nothing else, there or in your speech.
  The text waits until you next finish a word, and is then taken up to the first word that has no tile.
- What an input method such as dictation commits counts once, as if you had pasted it. What it revises or
  cancels before then doesn't count.
- Whatever finishes a typed word takes the highlighted suggestion, even once you've left the field.
  That's the first, unless you've moved the highlight since your last letter or Escape.
- A tile that's clicked while you type finishes your word if it can, and otherwise comes after it.
  Of several words that are waiting, it can finish only the last, and only if no space follows that.
  Text that has no tile stays in the field.
- Whenever text in the field stops Speak or Enter, the line above your speech says why, even at a crow
  that you've won.
- A speech counts from its first word, but that tab shows no result, even in the list of crows, until
  she answers. Editing the speech or going to another crow ends it early.
- The notebook keeps every speech and her answer. Click one to go on from the words that she liked.
- A win earns three wedges with no hints and no more speeches than par, two with no hints, and
  otherwise one. A repeated speech isn't counted again. A win also draws how your speech nests, if
  it has at most 250 words. Her rules stay hidden until the magpie's dare is over.
- On a phone, the diagram's words are at least 14 pixels. At any width, if it doesn't all fit, the
  page says so, and it scrolls sideways by touch or with the arrow keys.
- Par is a rule of thumb: four speeches, and four more for each quirk, even one that can be dodged.
- Eight resident crows bring in the habits a few at a time. Wild crows mix them, and there's one for
  each day. The address names the crow, as in `?crow=4242`, so you can send one to a friend.
- Notebooks, hints and dares are saved in the browser, and outlast its being killed. Each crow's draft
  is saved too, though a kill may undo its last edits. If two tabs edit one, the later edit is kept.
- If the saved games can't be read, a notice says so until it's dismissed or the page is left, and
  play goes on. The next save moves their text to "flatter-a-crow.unread", or ".unread.2" and so on.
  The first version's save gets the notice only while it's the one in use, and its text stays where
  it is. An unreadable draft gets none, and nor does a readable save with fields that this version
  doesn't know. The next save drops those, and keeps the old text in "flatter-a-crow.replaced".
- Saving has a limit: if two tabs save within a few milliseconds, one change may be lost, even a
  winning speech or a call.
- A version from before the mumble can't read a save that has one, and playing on it can set those
  games aside.

## The mumble

- At every crow, the tray ends with a blank tile, "mumble". She takes it for any one of her tiles that
  suits her. It stands for exactly one word, and the page never says which.
- It never counts as one of her three words. Otherwise a speech with it wins and scores like any other.
- She takes it even where only one of her three words would fit, and it doesn't count as that word. At
  crow 3, "your voice is darker than mumble" is a proper compliment, but she still longs for "midnight".
- It's clicked, typed, moved and removed like any tile, also when studying. It's the last suggestion,
  so "m" still gives "midnight". The magpie and the wren never use it.
- A speech can hold one, and while yours does, the tile is disabled. A second that's typed or pasted
  stays in the field with whatever follows it, and the page says why. Once the first is gone, whatever
  finishes a typed word takes that text too. A mumble that she has just refused can be typed over.
- The notebook, the marks and the diagram treat it as a word of its own. So what she made of a mumble
  marks no other word, and no arch begins or ends at one.

## The magpie's dare

- After a win, the magpie dares you to foretell how the crow will take seven speeches. You can accept,
  come back later, or ask to see her rules. Asking gives up the dare, so you have to confirm it.
- Except while a dare is under way, you can go on speaking to a crow that you've won. Your wedges, the
  count against par and the diagram stay those of the first win. The wren's hints stay readable, but
  she tells no more.
- For each speech, you call the word at which the crow will cut in, or that she'll wait for more, or
  that it's a whole compliment. The required words don't matter. A call counts once it's confirmed,
  but that tab shows no result until she answers. You get one call at each speech, in whichever tab.
- The line that says how a call went is green if it was right and red if it was wrong, whatever her answer.
- The speeches so far stay readable, with your calls and her answers, but don't enter the notebook.
  Giving up, which you can do until the seventh call is confirmed, takes them away with the dare.
- The seven are drawn at random when you accept. They're all different, use only her tiles, have at
  most 24 words, and get each of the three answers. A *mixture* is any combination of the game's
  habits that gives her tiles. Some mixture would listen to the end of each speech, and every mixture
  but hers would answer at least one differently.
- None of the seven is in the notebook. Nor does one begin with an opening that you've seen her refuse,
  except that the magpie may repeat such an opening when nothing else pins the crow down. If her greeting
  comes last, there may be only 441 ways to reach a wrong treasure, and a notebook can hold them all.
- That exception is only for the notebook's openings: no two of the seven are ever cut off at the same
  one. A dare that an earlier version drew keeps its speeches, even if two of them are.
- Her seventh answer brings your score and her rules. All seven right earns a feather, unless you
  asked the wren. Starting a crow over erases her dare and her feather too.

## The rules that it keeps

An acceptable ending is one that fits her grammar, whatever the required words, as `accepts` in
[grammar.stet](site/src/rules/grammar.stet) defines, where a mumble fits in any one word's place. Short
probes such as "O Crow" are the game, so she lets you finish a proper compliment that can no longer
win. The *draft* is the speech that you're putting together, and an *opening* is a speech's first words.

These are **proved**, for every grammar that the program can hold, and speeches of any length:

| Rule | Where |
|-|-|
| She interrupts at exactly the first word after which no acceptable ending exists, and otherwise not at all. | `judge`, `Puzzle.hear` |
| Any speech that fits her grammar and has the required words wins, and no other does. | `Puzzle.hear` |
| The required words are three different words from a speech that her grammar derives, so every puzzle can be won. | `derive`, `Puzzle`, `can_be_won` |
| A puzzle has the grammar that its crow's taste gives, and required words of the kinds that she demands. | `Crow.puzzle`, `Puzzle.draw`, `Grammar.of` |
| Her tiles are just the words that her rules mention. With the mumble, they can spell every acceptable speech. | `Puzzle.tiles`, `can_be_spelled` |
| A speech with a mumble fits her grammar exactly if it does with one of her tiles in that place. If she listens on, it can be finished without another mumble. | `a_mumble_is_one_tile`, `no_ending_needs_a_mumble` |
| A grammar judges a speech without a mumble as it did before there were mumbles. That each crow kept her grammar and her three words is only tested. | `a_clear_speech_is_heard_as_before` |
| A winning speech has each of her three words, even with its mumble taken out. | `a_mumble_is_none_of_the_three` |
| A draft never has two mumbles, and takes any other word. Outside a dare, the notebook takes any speech that doesn't have two. | `Draft`, `Draft.add`, `play` |
| The speech that the wren tells has no mumble. | `Puzzle` |
| Noting a new speech puts it at the end of the notebook, and noting a repeated one changes nothing. That every turn notes its speech this way is only tested. | `Notes.record`, `play` |
| An interrupted speech is saved up to the word that she refused, and any other in full. Judged afresh, it gets the answer that the whole speech got. | `Entry.spoken`, `spoken_gets_same_answer`, app.stet |
| The notebook has the saved speeches in order, each with the answer that the first two rules give it. | `Notebook`, `Notebook.new` |
| She's won exactly if some saved speech wins. The first that does is scored, with the wedges that "Playing" gives. | `win_in`, `a_turn_wins_fairly` |
| A word of the draft is marked as heard, or as refused, exactly if the notebook shows her taking it that way after the same opening. The words after a refused one are marked as wasted. | `Notebook.precedent`, `Precedent.mark` |
| An opening that's marked as heard can still be finished, and one that's marked as refused can't. | `Notebook.precedent` |
| The tiles to strike out are exactly those that she has refused where the next tile would land. None of them could lead to a compliment there. While you're typing a word, the page strikes out only those that would finish it, which is only tested. | `Notebook.refused_after`, `Draft.add` |
| The magpie's seven speeches are all different, have at most 24 words and no mumble, and get each of the three answers. None begins with the opening at which she cuts off another. Some mixture would listen to the end of each, and every mixture but hers answers at least one differently. The search for them isn't proved: all this is checked each time you accept a dare. | `pose`, `mixtures_like` |
| The right call is the answer that she'd give you for that speech, whatever the required words. | `Round.new`, `Dare.rounds` |
| The feather takes seven right calls and no hints. Calling by her own mixture earns it, and calling by any other doesn't. | `Dare.earns_feather`, `is_earned_by` |
| A dare begins only when a winner accepts it, and only once. No speech enters the notebook while it's under way, and the dare doesn't change once it's over. | `play` |
| You call the seven speeches in order, once each. A call changes neither the speeches nor your earlier calls. | `play` |
| No speech, hint, acceptance, call or giving up changes a win's wedges, count or speech. | `a_win_stands` |
| Left and Right go to the nearest gap on their side, from a gap or from a tile that's picked out. They stop at the ends, and change no tile. Picking out the refused tile is only tested. | `Draft.step_left`, `Draft.step_right` |

Three things are proved of the page itself, on Stet's experimental model of pages. It notes only the
words that you got to say. It starts a crow over, or gives up a dare, only after you've answered yes.
And it never tries to draw a speech of over 250 words.

**Where the proofs stop.**

- They don't rule out a panic.
- They take her grammar as given, and don't say that it matches her habits or the wren's hints. Those of
  the dare also take on trust that every mixture has a grammar, and which mixtures give her tiles.
- They cover one game. Starting a crow over erases her notebook, win and dare, and begins another.
- They don't cover typing, what the page shows, or the browser's storage. So they don't say that a speech
  is saved at all, that it's saved for the right crow, or that nothing else changes what's saved.

These are **checked at run time**, each time a crow's puzzle is made, and the page panics if one fails:

- Her grammar has no dead end, left recursion, empty rule or empty choice of words, and no rule asks
  for a mumble.
- The search finds a puzzle within 20,000 derivations.

Likewise, accepting a dare panics if the magpie finds no fair seven in 200 attempts.

These are **only tested**:

- Each taste becomes the grammar that was intended. [plain_crow.tests](site/src/rules/plain_crow.tests)
  states the habits again, by counting and without a grammar. All 11,520 mixtures are compared with it
  on one speech and three slips. Random mixtures are compared on every possible next word, all along
  a random speech, and with a mumble at every place in one.
- The hints describe her correctly. The partners that they give are compared with the plain crow's,
  and the other sentences with a few words of each.
- A number always gives the same name, taste and required words. crows.tests pins the first 100,000
  crows, the daily ones from 2027 to 2056, and 1,000 others.
- A puzzle is found for each pinned crow, and each sort of wild crow finds at least 40 within the
  search's limit. All 99,999,999 numbers found theirs in one native run, which is too slow for a test.
- The mixtures that the dare counts are those whose grammars give her tiles, and its speeches use only
  those tiles.
- The magpie finds a fair dare, as the plain crow sees it, 150 times for each resident, and for about
  130 other mixtures. One run, too slow for a test, did so for all 11,520.
- The dare's speeches are new to the notebook, even one of over 2,000 speeches that leaves just one
  wrong treasure untried. Each answer turns up at each of the seven places.
- The page gives the rules the right crow, notes, draft, call and par, and shows what they answer. It
  hides her rules until the dare is over, and a tab that's behind the times can't go around the rules.
- The browser's storage gives back the notes, dares and drafts, including a game from the first version.
  The tests stand in for a killed browser by wiping the areas that one can lose.
- Nothing in a tab shows the result of a speech or a call while she's listening to it.
- No move sets aside a save that can't be read without the notice.
- Saying a speech again doesn't add to the count against par.
- The mumble's tile is in the tray and is disabled when it should be, a second stays in the field, and
  the page never names the word that one stands for.
- Editing letters in the field does what it would in a plain field, and adds no word. Composed text ends
  as the same text would if it were pasted, which [a script](test/composing.mjs) tries in Chromium.
- A tile that has lifted stays when it's let go, and a quick tap removes one.
- Speak either begins the speech or says which text stops it, even after a win, a dare or a reload.
- Starting over erases only the game that the player was asked about.
- Par, typing, the suggested openers, the diagram, and every edit of the draft but adding a word and
  the arrows.

Tests play the sounds, but nothing checks how they sound. Nor can they read styles, so they take the
diagram's font size and the narration's colors on trust, and can't tell that only one suggestion looks
highlighted. Par hasn't been tried on players. The dare is tested by keyboard, by touch and by its
controls' names, but not with a real screen reader. Touch and input methods are Chromium's emulation,
and haven't been tried on a real phone. Accepting was timed by hand in Chromium, at up to
0.5 seconds for a crow with 4,000 mixtures, and 0.7 with a notebook of 2,000 speeches. With the
processor slowed four times, that crow took 1 to 2 seconds.

## The code

| In site/src | |
|-|-|
| rules/ | The rules, with no vars or views. Start with grammar, listening, taste and puzzle. The second round is in dare, moves and posing, and the mumble's proofs are in mumbling. |
| visit, progress, travel | The state: one crow's game, what's saved, and which crow is showing. |
| art/ | The SVG picture. |
| The rest | Mostly views, each with its own style sheet. |

A crow's number decides her taste and her required words, and saved speeches are judged afresh. So a
change to the rules' order or to the random draws changes people's puzzles. crows.tests fails if so.

It uses Stet's look, icons, dialog, combobox, toasts, tooltips and extra/sortable. It leaves out
extra/data_table, since the notebook and the dare's calls are lists of sentences with nothing to
sort or filter; shortcuts, since its few keys belong to one field; and extra/zoomable, since it
would open with the whole diagram shrunk to fit.
