# Reviews

## 2027-01-08, at e74d1cb (the mumble)

I played the built page in Chromium, and found two bugs, both in typing. I found no wrong answer from a crow.

### Bugs

**1. Correcting text that's held up in the field adds a word that the player never typed.** At crow 1, paste
"your mumble is mumble than honey" and a space, as in the ticket's case 6. The field holds "mumble than honey ".

| Then, in the field | The speech becomes | The field holds |
|-|-|-|
| Put the caret after "mumble", and press Backspace six times | "your mumble is **midnight** than" | nothing |
| Put the caret before it, and press Delete six times | "your mumble is **elegant** than honey" | nothing |
| Select "mumble", and type "darker" and a space | "your mumble is **dazzling** than honey" | "arker " |

- *Right:* the first two remove the second mumble and add no word. The third gives "your mumble is darker than
  honey". The page has just said that there can be only one mumble, so deleting or replacing the second is the
  natural thing to do, and the player hadn't pressed anything that finishes a word.
- *Seen:* the table. In the first row, "honey" is lost too, and the page says nothing. Speak is then cut off at
  word 4, "midnight", and counts against par.
- It happens with a typo as well, and did before the mumble: paste "your voice is darkr than honey ", select
  "darkr" and type "darker". The speech becomes "your voice is dazzling than honey".

**2. Back at a crow that's been won, the page doesn't say why a second mumble is stuck.** Win crow 1, press
Clear, and paste "your mumble is mumble than honey" and a space. Reload, and press Speak, or Enter in the field.

- *Right:* "A speech can have only one mumble." The ticket and README.md say that the page says why, also when
  studying. It does say so before the reload, and after one at a crow that hasn't been won.
- *Seen:* the text is still in the field, Speak and Enter do nothing, and the line reads "Overcome, she opens
  her beak to sing, and down comes the cheese." Going to the next crow and back does the same as a reload.

### For the owner to decide

- **A tab that's left open on the build before the mumble can take away a win.** I opened one (24de80f), won
  crow 8 with a mumble in a new tab, and then said "O Crow" at crow 2 in the old one. Crow 8 went back to no
  speeches and no wedges. Only the old tab showed a notice. After a rollback, the first speech set back every
  crow, even one that was won without a mumble. The text is kept in "flatter-a-crow.unread", but the page has no
  way to bring it back. The mumble's closing note names this, and README.md doesn't. Is that acceptable?
- **Two tabs that save at once lose a speech,** as README.md says. One of two speeches was lost 6 times of 6
  at the same instant, and never when they were 30 ms apart. One player could hardly cause it.
- **README.md's open question** behaves as it says: at crow 3, "your voice is darker than mumble" is a proper
  compliment, and she still longs for "midnight".

### What else I tried

- **Her answers.** I wrote a separate parser from the wren's hints, which tries each tile in a mumble's place. It
  agreed with the notebook on 6,000 speeches at 40 crows, most of them with a mumble. Those crows have the same
  three words as in the build before. I won each with a mumble, and earned its feather by the parser's calls.
- **The ticket's cases,** including the colors of right and wrong calls as Chromium computes them.
- **Editing.** In 3,000 random clicks, keys, pastes and reloads, nothing panicked, no speech had two mumbles, the
  tile was disabled just when the speech had one, and each reload gave back the draft.
- **Saving.** A repeated speech, a save and a draft that were cut short, a save that was spoiled while in use, a
  browser that was killed during a dare, Back with a question open, and starting over in another tab.
- **Size.** A win of 248 words with a mumble is drawn. One of 2,012 words took 4 seconds to speak and skip.
  Nothing spills sideways at 320 pixels. I had no real phone or screen reader.
