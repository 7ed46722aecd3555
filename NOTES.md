# Notes

## Rules that must always hold
1. Applying the edit to the old text gives exactly the new text, and there's no edit if the text is the same.
2. An inferred edit never splits a character, in the old text or in the new. That includes the one that's worked out from a collaborator's whole text.
3. When several edits would do, one that agrees with both selections wins. So what I type, paste or delete at my selection is reported there, even in a run of the same letter.
4. What I'm still composing isn't reported, and it becomes one edit when I commit it.
5. A composition that I cancel leaves no edit behind, apart from the limits that README.md gives.
6. An editor that applies every edit, mine and my collaborators', has the same text as the field whenever nothing is being composed. Theirs never come back as mine.
7. What I type or delete in an underlined word is reported where I did it, wherever I tap before it's committed.
8. My editor never loses committed text that's still in the field, unless I had selected it, apart from the limits that README.md gives: a repeated word, a repeated letter at the underline's edge, and `cats <|un>`.
9. Keys in an underlined word change nothing outside the stretch that they worked in, wherever I tap.
10. A collaborator's edit that doesn't clash never drops my input or commits it early, and my keys are still reported where I made them, apart from the limit that README.md gives.
11. After I give a tracker their whole text, the committed text is exactly that text. No text is refused.
12. A key that doesn't touch the underline is reported where I made it, whether or not input is waiting, apart from the limits that README.md gives.
13. Their whole text is taken as one of the smallest edits, and clashes only if all of those do.

## Other rules that a user would notice
- A character is what a person sees (a grapheme cluster). So typing an accent onto `e` replaces the `e` with `é`, and is still labeled typing. Such a key changes no other character, and replaces all of a selection.
- Typing `a` over a selected `a` is no edit.
- If a canceled composition cost the selected text, that deletion is reported.
- An edit agrees with both selections if it's made at the old one and leaves the new one, if it drags the selected text, or if it's elsewhere and the selection stays with its text.
- If no edit agrees, the smallest is reported, as near to the new selection as it can be. It's never stretched to reach a caret.
- Changes in several places at once are one edit that spans them all, unless they're a drag.
- A correction covers whole words, and the key that set it off if both come in one report. In Chinese, Japanese, Korean, Thai, Lao, Khmer and Burmese it covers only the characters that changed. An apostrophe is part of a word, even as a quotation mark, and an emoji never is.
- A selected completion that comes with a typed character is part of the typing. So is a closing bracket, if nothing was selected.
- Text that ends up all selected, or all after the caret, is a paste or a replacement, even if it's one character.
- A drag may take one space away with it, and gain one where it lands, which the new selection may take in. An underline doesn't change it. If the platform reports it in two steps, it's two edits.
- A selection may be given backward, and a caret may be between the code points of one character.
- Underlining text that's already there isn't an edit. A change to underlined text, or a backspace that starts the underlining, waits for the commit.
- A selected word that's underlined holds no input while it stays selected. Text that goes in beside it is reported as if there were no underline, unless the underline grows over it.
- The stretch that keys worked in runs from the leftmost place that they changed to the rightmost, in whole characters, and counts a key that commits. An edit that would stray outside it becomes exactly that stretch. A suggestion or a correction still covers its whole word.
- If the text is back as it was before a composition, that's a cancel, wherever the underline is. But input that replaced a selection and is only spelled like it goes on waiting, until I tap.
- Once a composition's text has changed for the last time, moving the caret or the selection has no bearing on its edit. What I do next is placed by where my selection really is.
- A tap that moves the underline too has no bearing either, if what's waiting was typed or deleted at the selection.
- A committed composition that only removes text is labeled as a kind of deletion, by the selection that it began with. An undo that removes text outside the underline keeps its own label.
- If a keyboard commits part of its input and goes on composing the rest, the committed part is an edit of its own.
- A key that doesn't touch the underline, or a drag that leaves it whole, is an edit of its own at once, with its own label. The input goes on waiting, and a cancel still restores the selection that it began with. A key that's right next to the underline touches it.
- A correction beside a composition that goes on is an edit of its own, with its own label, and the input goes on waiting.
- If one report has a key in the underlined word and a correction on one side, it counts as two, with the correction first.
- A report isn't taken apart if both sides changed, if the underline is new or was empty, if text was only added just before it, or if letters may have crossed its edge. All of it is then committed, unless the underlined input is plainly new.
- README.md has the rule for a report that changes another word than mine. My word takes in the rest of a word that's only partly underlined, unless its script has no spaces. After a tap outside the underline, both words are mine. Selected letters that weren't underlined don't count, and nor does a report that one key explains.
- That rule's exception needs my word itself before the space, or joined to the word before it. So `thx u|`, `thank you <u|>` is all committed. It doesn't cover a character that was underlined already, or one that may be the start of an old word, as in `tge to| the`, `the to <t|>he`.
- Where that rule says nothing, an underlined word is compared with the old word in its place, and not with one that a correction spells elsewhere. If it may hold letters of that word, or of one that a key joined to it, all of the report is committed.
- If a word is split, and the half that stays underlined may hold old text, all of it is committed. Input that's reported early is better than text that's lost.
- If one report commits a composition and starts the next with new input, the next edit is placed at that input, wherever the selection last was.
- A tracker that starts during a composition takes all of the field's text as committed.
- A collaborator's edit is a drag just when it inserts somewhere other than where it removes, whatever its label. The patch keeps that label.
- Their edit may fall between the code points of one character, and then so does its patch. It's refused if its span is backward.
- An edit of theirs that removes nothing and inserts nothing never clashes. One that puts back the same text does.
- If the selection that a cancel would restore reaches outside the piece that my composition stands in for, it stays with its text and not with the underline.
- Their text counts as any other once it's in. If it joins my word or my character, then a correction of that word or a key in that character covers it too. So does a conversion that replaces a selection, if their text went into a part of it that the underline had left.
- Their whole text counts as the smallest single edit that gives it, in whole characters. README.md says how it's chosen from several that are equally small. Text that's only next to my selection, caret or underline touches it. If they all clash, my selection is the one that a cancel restores. Of those that are as good, it's the last of all, or else the first that will do.
