# Reviews
Each review describes the commit that it names. A later ticket dealt with the bugs in both, and with the ties in a collaborator's whole text. README.md gives the limits that remain.

## 2027-01-07, of c653d7b
`|` is the caret, `[…]` is selected, and `<…>` is being composed. A tracker starts on the first state, and is given the others in turn. Positions count bytes from 0.

### What was tried
All of it went through a caller that isn't committed, and none of it through a real keyboard.
- About 150 cases by hand: runs of one letter, drags, Korean, Japanese, Vietnamese and Indic input, emoji, line ends, cancels, and a collaborator's edits and whole texts.
- About 2 million generated sessions of keys, taps, selections, pastes and corrections, in which every letter's origin was known. Only two lost old text, and they led to bug 1.
- Nearly 2 million listed cases of one or two keys with a correction, under an underline that covers the word or stops at the caret.
- 40,000 sessions with a collaborator. The editor always ended in step, and the committed text was always the one that they gave.
- Seven kinds of session on megabytes of ten kinds of text. Time grew in line with size, and nothing panicked.

### Bugs
**1. One key with a correction can still delete committed text that's in the field.** It's ruled out by rule 8 of NOTES.md and by the last ticket, which allow only the limit about `cats <|un>`. Nothing is selected in these, and no report has more than one key.

| Reports | The last report | The field has | The editor is left with |
|-|-|-|-|
| `thx you <you\|>`, `thank you you <yo\|>` | a backspace | `thank you you yo` | `thank you you ` |
| `gonna to to \|`, `going to to <to\|>` | a backspace | `going to to to` | `going to to ` |
| `i I I \|`, `I I <I\|>` | a backspace | `I I I` | `I I ` |
| `<to\|>o teh`, `<too\|>o teh`, `<to\|>oo teh`, `<to\|>o the` | a forward delete of the `o` just typed | `too the` | `to the` |

The right answer keeps the old letters, by taking the report apart or by committing all of it, as `thx <you|>`, `thank you <yo|>` does. The program deletes them, and they come back as new input at the commit, without their formatting. If the editor calls `cancel` first they're gone for good: in the last row it's told to set the field to `t|o the`. It's rare, since each case that was found has a repeated word, or a repeated letter at the underline's edge.

**2. While input waits, a key outside the underline rewrites all the text between the two.** This needs a platform that keeps the underline after a tap elsewhere, for at least one more report.
- Input: `| one two book`, `<hi|> one two book`, `<hi> one two bo|ok`, `<hi> one two boo|ok`.
- Right answer: the last report gives typing that inserts `o` at 11, and `hi` goes on waiting. The key was made at the selection, so SPEC.md and rule 3 of NOTES.md put it there. That's what the program gives if `hi` is underlined but already committed.
- The program gives a composition that replaces 0..11, ` one two bo`, with ` one two boo`. No key touched that text, and it loses its formatting and the collaborators' cursors. `hi` is still a separate edit later, so this isn't one edit that spans two changes.
- A backspace does it too, and so does a key before the underline. A drag isn't recognized either: `one two |`, `one two <hi|>`, `[one] two <hi>`, `two [one] <hi>` gives `other`, and replaces `one two` with `two one`.

### For the owner to decide
These are named or allowed in README.md or NOTES.md, but could hurt a user.
- **Two of my keys in a report with a correction can lose old text.** This is the open question in NOTES.md, and it breaks rule 8 as well. `ur <you|>`, `your <y|>` leaves the editor with `your `. It happened in 54 of about 750,000 such reports. The limit about `cats <|un>` also behaves as README.md says, and a `cancel` makes either loss final.
- **A collaborator's whole text can put their new word into my selection.** With `one [two] three`, their text `one tall two three` inserts `all t` at 5 and gives `one [tall two] three`, so my next key deletes their word. Inserting `tall ` at 4 is as small, and leaves `[two]` selected. Likewise `one ten [two]` and `one two` give `one t[wo]`, and the `t` has the formatting of `ten`. The ticket left ties to the programmer.
- **A whole text with changes on both sides of me drops my input, though they never touched my word.** After `a <b|> c`, `a <bx|> c`, their text `A b C` drops the `x` and moves the caret to the end. The answer does say so. It's the limit that the ticket asked for, but it may be common after a reconnection.
- **A correction in the report that commits my input rewrites the words between them.** `teh big ca|t`, `teh big <ca|t>`, `teh big <car|t>`, `the big car|t` gives a composition that replaces `eh big ca`, since changes in several places are one edit.

## 2027-01-07, of 9a79ea3
The code is the same as in the review above, so its two bugs still stand. The notation is the same too.

### What was tried
All of it went through a caller that isn't committed, and none of it through a real keyboard. About 5 million sessions were generated, and about 150 written by hand.
- A key with a correction in Russian, French, Korean, Hindi and Japanese as well as English, with line ends, punctuation, no-break spaces and emoji between the words. Also keys that rewrite a letter, as Vietnamese and Korean ones do. These led to bug 1.
- The same edit with and without an underline that holds no input, which led to bug 2.
- Where each edit falls and how it's labeled, under six ways of underlining, which led to bug 3. No key's edit strayed outside its stretch.
- Korean, Japanese and Chinese input that's committed in parts, in repeated text. The committed text was always right, unless the input replaced a selection and shared a letter with it.
- An undo, a drag, replacing every match, wrapping a word, and up to four keys in one report. None lost old text. Swapping two similar words did, in 7 of 120,000 tries, as in `this too <to|>`, `this to <too|>`, which is also what a correction and a key would report.
- Where my keys go among a collaborator's edits at any place. The ones that I looked at strayed only within README.md's limit.
- Megabytes of 14 kinds of text, such as endless joiners, conjuncts and flags. Time grew in line with size, and nothing panicked.
- README.md's three programs, in a new project after `stet add`. They print what they say.

### Bugs
**1. A key that rewrites a letter, with a correction, deletes the rest of the old word.** Vietnamese tone keys and most Korean keys work that way. This widens bug 1 above, since it needs no repeated word or letter. It's enough that the correction happens to supply the word's other letters. Rule 8 of NOTES.md and the last ticket rule it out.

| Reports | The last report | The editor is left with | What's lost |
|-|-|-|-|
| `ko <ngu\|>`, `không <ngủ\|>` | a tone key | `không ` | `ng` |
| `ko <ha\|>`, `không <hà\|>` | a tone key | `không ` | `h` |
| `stp <le\|>`, `s'il te plaît <lé\|>` | an accent | `s'il te plaît ` | `l` |
| `않돼 <안녕\|>`, `안 돼 <안녀\|>` | a backspace within a syllable | `안 돼 ` | `안` |
| `ㄱㅅ 다음\|`, `감사합니다 <다\|>` | a plain backspace, which starts the underline | `감사합니다 ` | `다` |

The right answer keeps those letters, by taking the report apart or by committing all of it, as `ko <co|>`, `không <có|>` does. The program deletes them, and they come back as new input at the commit, without their formatting. A `cancel` first loses them for good: in the first row the editor is told to set the field to `không |`. With a rewriting key and a correction in one report, it happened in about 2 of 1,000 Korean tries, and 1 of 2,000 English or French ones.

**2. A selected word that's underlined is rewritten when text is put in right beside it.** This needs the underline to go in that same report, as it may when the editor adds a bullet or an indent.
- Input: `<[cat]> dog`, `- [cat] dog`.
- Right answer: an edit that inserts `- ` at 0 and removes nothing. The selection stays with its text, so that edit agrees with both selections (SPEC.md, and rule 3 of NOTES.md). It's what the program gives for `[cat] dog`, `- [cat] dog`, and the underline held no input.
- The program gives a composition that replaces 0..3 with `- cat`. So `cat` loses its formatting and the collaborators' cursors, though it's still selected and nothing was composed.
- `<[cat]> dog`, `[cat], dog` does it on the other side, and replaces `cat` with `cat,`.

**3. Keys that only remove text can be labeled `other` or `correction`.** NOTES.md says that a committed composition that only removes text is labeled as that kind of deletion. The edits themselves are right.
- `a ca[t] x`, `a <ca[t]> x`, `a <ca|> x`, `a <c|> x`, `a | x` is three backspaces. The last report removes 2..5, and should be a `deletion`, as it is if I stop at `a c| x`. It's labeled `other`, which README.md gives for an undo.
- `so I <|go>`, `so <I|go>`, `so <|go>`, `so  <|go>` is two backspaces and a space. The last report removes 3..4, and is labeled `correction`.

### For the owner to decide
These are allowed by README.md or NOTES.md, but could hurt a user.
- **A whole text can join my waiting input to their new line.** This is another result of the ties in the review above. `¶` is a line end. After `- one¶- |`, `- one¶- <new|>`, they add a line above mine, and their text is `- one¶- two¶- `. The field becomes `- one¶- <new|>two¶- `, so my commit makes `newtwo`. Inserting `- two¶` at 6 is as small, and leaves my line alone. The text can't show which they did.
- **A drag that gains a space on both sides isn't a drag.** `[one] two three`, `two three one |` is labeled `other`, and replaces all of the text that the word passed over. NOTES.md allows a drag only one new space.
