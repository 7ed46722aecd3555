# Reviews

## 2027-01-07, of c653d7b
`|` is the caret, `[…]` is selected, and `<…>` is being composed. A tracker starts on the first state, and is given the others in turn. Positions count bytes from 0.

### What was tried
All of it went through a caller that isn't committed, and none of it through a real keyboard.
- About 150 cases by hand: runs of one letter, drags, Korean, Japanese, Vietnamese and Indic input, emoji, line ends, cancels, and a collaborator's edits and whole texts.
- About 2 million generated sessions of keys, taps, selections, pastes and corrections, in which every letter's origin was known. Only two lost old text, and they led to bug 1.
- Nearly 2 million listed cases of one or two keys with a correction, under an underline that covers the word or stops at the caret.
- 40,000 sessions with a collaborator. The editor always ended in step, and the committed text was always the one that they gave.
- Seven kinds of session on megabytes of ten kinds of text. Time grew in line with size, and nothing panicked.

### Bugs
**1. One key with a correction can still delete committed text that's in the field.** It's ruled out by rule 8 of NOTES.md and by the last ticket, which allow only the limit about `cats <|un>`. Nothing is selected in these, and no report has more than one key.

| Reports | The last report | The field has | The editor is left with |
|-|-|-|-|
| `thx you <you\|>`, `thank you you <yo\|>` | a backspace | `thank you you yo` | `thank you you ` |
| `gonna to to \|`, `going to to <to\|>` | a backspace | `going to to to` | `going to to ` |
| `i I I \|`, `I I <I\|>` | a backspace | `I I I` | `I I ` |
| `<to\|>o teh`, `<too\|>o teh`, `<to\|>oo teh`, `<to\|>o the` | a forward delete of the `o` just typed | `too the` | `to the` |

The right answer keeps the old letters, by taking the report apart or by committing all of it, as `thx <you|>`, `thank you <yo|>` does. The program deletes them, and they come back as new input at the commit, without their formatting. If the editor calls `cancel` first they're gone for good: in the last row it's told to set the field to `t|o the`. It's rare, since each case that was found has a repeated word, or a repeated letter at the underline's edge.

**2. While input waits, a key outside the underline rewrites all the text between the two.** This needs a platform that keeps the underline after a tap elsewhere, for at least one more report.
- Input: `| one two book`, `<hi|> one two book`, `<hi> one two bo|ok`, `<hi> one two boo|ok`.
- Right answer: the last report gives typing that inserts `o` at 11, and `hi` goes on waiting. The key was made at the selection, so SPEC.md and rule 3 of NOTES.md put it there. That's what the program gives if `hi` is underlined but already committed.
- The program gives a composition that replaces 0..11, ` one two bo`, with ` one two boo`. No key touched that text, and it loses its formatting and the collaborators' cursors. `hi` is still a separate edit later, so this isn't one edit that spans two changes.
- A backspace does it too, and so does a key before the underline. A drag isn't recognized either: `one two |`, `one two <hi|>`, `[one] two <hi>`, `two [one] <hi>` gives `other`, and replaces `one two` with `two one`.

### For the owner to decide
These are named or allowed in README.md or NOTES.md, but could hurt a user.
- **Two of my keys in a report with a correction can lose old text.** This is the open question in NOTES.md, and it breaks rule 8 as well. `ur <you|>`, `your <y|>` leaves the editor with `your `. It happened in 54 of about 750,000 such reports. The limit about `cats <|un>` also behaves as README.md says, and a `cancel` makes either loss final.
- **A collaborator's whole text can put their new word into my selection.** With `one [two] three`, their text `one tall two three` inserts `all t` at 5 and gives `one [tall two] three`, so my next key deletes their word. Inserting `tall ` at 4 is as small, and leaves `[two]` selected. Likewise `one ten [two]` and `one two` give `one t[wo]`, and the `t` has the formatting of `ten`. The ticket left ties to the programmer.
- **A whole text with changes on both sides of me drops my input, though they never touched my word.** After `a <b|> c`, `a <bx|> c`, their text `A b C` drops the `x` and moves the caret to the end. The answer does say so. It's the limit that the ticket asked for, but it may be common after a reconnection.
- **A correction in the report that commits my input rewrites the words between them.** `teh big ca|t`, `teh big <ca|t>`, `teh big <car|t>`, `the big car|t` gives a composition that replaces `eh big ca`, since changes in several places are one edit.
