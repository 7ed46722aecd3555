# Notes
README.md explains the terms and the notation.

## Rules that must always hold
Rules 3 to 5 hold apart from the limits that README.md gives.
1. Applying an inferred edit to the old text gives exactly the new text, and splits no character in either. There's no edit if the text is the same. That goes for a collaborator's whole text too, and no such text is refused.
2. An editor that applies every edit, mine and my collaborators', has the same text as the field whenever nothing is being composed. Theirs never come back as mine.
3. When several edits would do, one that agrees with both selections wins. So my keys are reported where I made them, even in a run of one letter, in an underlined word or away from the underline, and whatever taps or collaborators' edits come before the commit. Keys in an underlined word change nothing outside their stretch.
4. What I'm still composing isn't reported. It becomes one edit when I commit it, and leaves none if I cancel it.
5. My editor never loses committed text that's still in the field, unless I had selected it.
6. A collaborator's change that doesn't clash never drops my input or commits it early. Their whole text is taken as one of the smallest edits, and clashes only if all of those do.

## Other rules that a user would notice

### One edit
- An edit agrees with both selections if it's made at the old one and leaves the new one, if it drags the selected text, or if it's elsewhere and the selection stays with its text. If none agrees, the smallest is never stretched to reach a caret.
- A selection may be given backward, and a caret may be between the code points of one character.
- Typing an accent onto `e` replaces the `e` with `é`, and is still labeled typing. Such a key replaces all of a selection.
- A selected completion that comes with a typed character is part of the typing. So is a closing bracket, if nothing was selected.
- Text that ends up all selected, or all after the caret, is a paste or a replacement, even if it's one character.
- A correction covers whole words, and the key that set it off if both come in one report. In Chinese, Japanese, Korean, Thai, Lao, Khmer and Burmese it covers only the characters that changed. An apostrophe is part of a word, even as a quotation mark, and an emoji never is.
- A drag may take one space away with it, and gain one where it lands, which the new selection may take in. If the platform reports it in two steps, it's two edits.

### Compositions
- A tracker that starts during a composition takes all of the field's text as committed.
- Underlining text that's already there isn't an edit. A change to underlined text, or a backspace that starts the underlining, waits for the commit.
- A selected word that's underlined holds no input while it stays selected, unless the underline grows over text that goes in beside it.
- If the text is back as it was before a composition, that's a cancel, wherever the underline is. But input that replaced a selection and is only spelled like it goes on waiting, until I tap.
- If a canceled composition cost the selected text, that deletion is reported.
- A key that commits counts in the stretch. An edit that would stray outside the stretch becomes exactly that stretch, though a suggestion or a correction covers its whole word.
- Once a composition's text has changed for the last time, taps have no bearing on its edit. One that moves the underline too has none if what's waiting was typed or deleted at the selection.
- A committed composition that only removes text is labeled as a kind of deletion, by the selection that it began with. An undo outside the underline isn't such a composition.
- If a keyboard commits part of its input and goes on composing, the committed part is an edit of its own. If what goes on is all new input, the next edit is placed at it, wherever the selection last was.
- A key that's right next to the underline isn't away from it, and a drag is only if it leaves the underline whole. After one that is, a cancel restores the selection that the composition began with.

### Old and new letters
- A report isn't taken apart if both sides changed, if the underline is new or was empty, if text was only added just before it, or if letters may have crossed its edge.
- My word takes in the rest of a word that's only partly underlined, unless its script has no spaces. After a tap outside the underline, both words are mine. The rule about my word leaves out selected letters that weren't underlined, and a report that one key explains.
- That rule's exception needs my word itself before the space, or joined to the word before it. So `thx u▏`, `thank you <u▏>` is all committed. A no-break space counts, and a line end doesn't. It doesn't cover a character that was underlined already, or one that may be the start of an old word, as in `tge to▏ the`, `the to <t▏>he`.
- Where that rule says nothing, all of the report is committed if its underline may hold old text. That may be half of a word that was split, letters of the old word in its place, or a word that a key joined to it. A word that a correction spells elsewhere doesn't make up for those.

### Collaborators
- Their edit is a drag just when it inserts somewhere other than where it removes, whatever its label.
- Their edit may fall between the code points of one character, and then so does its patch. It's refused if its span is backward.
- An edit of theirs that removes nothing and inserts nothing never clashes. One that puts back the same text does.
- If the selection that a cancel would restore reaches outside the piece that my composition stands in for, it stays with its text and not with the underline.
- If their text joins my word or my character, then a correction of that word or a key in that character covers it too. So does a conversion that replaces a selection, if their text went into a part of it that the underline had left.
- In choosing among the smallest edits for their whole text, one that's only next to my selection, caret or underline touches it. If they all clash, my selection is the one that a cancel restores. Of those that are as good, the last of all is taken, or else the first that will do.
