# Reviews

## 2027-01-08, at e74d1cb (the mumble)

I played the built page in Chromium, and found two bugs, both in typing. I found no wrong answer from a crow.

### Bugs

**1. Correcting text that's held up in the field adds a word that the player never typed.** At crow 1, paste
"your mumble is mumble than honey" and a space, as in the ticket's case 6. The field holds "mumble than honey ".

| Then, in the field | The speech becomes | The field holds |
|-|-|-|
| Put the caret after "mumble", and press Backspace six times | "your mumble is **midnight** than" | nothing |
| Put the caret before it, and press Delete six times | "your mumble is **elegant** than honey" | nothing |
| Select "mumble", and type "darker" and a space | "your mumble is **dazzling** than honey" | "arker " |

- *Right:* the first two remove the second mumble and add no word. The third gives "your mumble is darker than
  honey". The page has just said that there can be only one mumble, so deleting or replacing the second is the
  natural thing to do, and the player hadn't pressed anything that finishes a word.
- *Seen:* the table. In the first row, "honey" is lost too, and the page says nothing. Speak is then cut off at
  word 4, "midnight", and counts against par.
- It happens with a typo as well, and did before the mumble: paste "your voice is darkr than honey ", select
  "darkr" and type "darker". The speech becomes "your voice is dazzling than honey".

**2. Back at a crow that's been won, the page doesn't say why a second mumble is stuck.** Win crow 1, press
Clear, and paste "your mumble is mumble than honey" and a space. Reload, and press Speak, or Enter in the field.

- *Right:* "A speech can have only one mumble." The ticket and README.md say that the page says why, also when
  studying. It does say so before the reload, and after one at a crow that hasn't been won.
- *Seen:* the text is still in the field, Speak and Enter do nothing, and the line reads "Overcome, she opens
  her beak to sing, and down comes the cheese." Going to the next crow and back does the same as a reload.

### For the owner to decide

- **A tab that's left open on the build before the mumble can take away a win.** I opened one (24de80f), won
  crow 8 with a mumble in a new tab, and then said "O Crow" at crow 2 in the old one. Crow 8 went back to no
  speeches and no wedges. Only the old tab showed a notice. After a rollback, the first speech set back every
  crow, even one that was won without a mumble. The text is kept in "flatter-a-crow.unread", but the page has no
  way to bring it back. The mumble's closing note names this, and README.md doesn't. Is that acceptable?
- **Two tabs that save at once lose a speech,** as README.md says. One of two speeches was lost 6 times of 6
  at the same instant, and never when they were 30 ms apart. One player could hardly cause it.
- **README.md's open question** behaves as it says: at crow 3, "your voice is darker than mumble" is a proper
  compliment, and she still longs for "midnight".

### What else I tried

- **Her answers.** I wrote a separate parser from the wren's hints, which tries each tile in a mumble's place. It
  agreed with the notebook on 6,000 speeches at 40 crows, most of them with a mumble. Those crows have the same
  three words as in the build before. I won each with a mumble, and earned its feather by the parser's calls.
- **The ticket's cases,** including the colors of right and wrong calls as Chromium computes them.
- **Editing.** In 3,000 random clicks, keys, pastes and reloads, nothing panicked, no speech had two mumbles, the
  tile was disabled just when the speech had one, and each reload gave back the draft.
- **Saving.** A repeated speech, a save and a draft that were cut short, a save that was spoiled while in use, a
  browser that was killed during a dare, Back with a question open, and starting over in another tab.
- **Size.** A win of 248 words with a mumble is drawn. One of 2,012 words took 4 seconds to speak and skip.
  Nothing spills sideways at 320 pixels. I had no real phone or screen reader.

## 2027-01-08, at adcd91c (touch, other keyboards, and the dare's seven together)

I played the released page in Chromium, where the review above didn't look, and found three small bugs. The
code hasn't changed since that review, so its two bugs stand. Touch and composed text were Chromium's
emulation: I had no real phone.

### Bugs

**1. On a touch screen, picking a tile up and putting it back removes it.** At crow 1, make "your voice is
sweeter than honey". Rest a finger on "voice" until it lifts, and let go without moving it to another place.

- *Right:* the speech is unchanged. Resting a finger is how a drag begins, and the page has shown the tile as
  lifted and announced "Picked up voice". With a mouse, a tile that's dropped in its own place stays.
- *Seen:* "your is sweeter than honey". It happened at each hold from 0.3 to 2 seconds, and when the finger
  went up to 14 pixels away and came back. At 25 pixels the tile stayed.

**2. The magpie can repeat an opening that the crow refused earlier in the same dare.** Win crow 1 with one
speech, accept the dare, and play it through. The draw is random, so it takes about 20 dares to see. In one:

| Speech | | Her answer |
|-|-|-|
| 3 | "O Crow Princess your voice is brighter than starlight and …" | cut in at word 3 |
| 4 | "O Crow Princess your plumage is darker than honey and …" | cut in at word 3 |

- *Right:* the fourth begins some other way. README.md says that none begins "with an opening that you've seen
  her refuse", unless nothing else pins her down. The other 95 dares from the same notebook had no repeat.
- *Seen:* the third's answer is on the screen while the fourth is called, so that call is a free one toward the
  feather. It happened in 15 of 530 dares at the residents: 5 of 100 at each of crows 1 and 7, and also at
  crows 2, 3 and 4. If the rule is meant to cover only the notebook, it's README.md that's wrong.

**3. Words are doubled when an input method composes several at once,** as dictation can. At crow 1, with the
focus in the field, compose "your", then "your voice", then "your voice is". Commit that, and type a space. I
sent these by the DevTools commands `Input.imeSetComposition` and `Input.insertText`.

- *Right:* "your voice is". That's what a plain field holds after the same commands.
- *Seen:* "your your voice your voice is". Composing one word at a time works.

### For the owner to decide

- **A no-break space or a tab doesn't finish a word.** Pasting "your voice" with one between the words gives
  "The fox has no tile for “your voice”", and the player can't see what's wrong. README.md does say that any
  other stray character is refused. Should these count as spaces?
- **With forced colors, as in Windows' high contrast, the speech has no caret and no green edges.** Every gap
  is the same empty box, so nothing shows where the next tile will land. Should the page support that mode?

### What else I tried

- **Moving tiles** by mouse, finger and keyboard, Escape during a drag, and a tile that's in hand as she answers.
- **Doing it twice.** A double click or a quick double tap on "Start this crow over" doesn't answer its question,
  even with "Give it back" under the pointer, and nor does a held Enter. A double click confirms only one call.
- **Two tabs.** In 2,100 random steps across a desktop tab and a phone tab, with recitals left running and Back
  and Forward, nothing panicked, and no speech or hint was lost but by "Give it back". A frozen tab caught up,
  and so did one that came out of the back-forward cache in mid-speech.
- **Storage** that's full or blocked: play goes on, and a notice says that it isn't saved. With 365 crows of 20
  speeches saved, Speak took 0.15 seconds, and with 1,500 it took 0.6.
- **Addresses.** Odd and oversized crow numbers, the site in a subfolder, and today's crow in four time zones.
- **The look.** The diagram's arches and brackets at crows 1, 5, 7 and 8, and a device in dark mode.
