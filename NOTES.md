# Notes

## Open questions about the spec
- **Is a character a code point, or what a person sees?** We take it to be what a person sees (a grapheme cluster). So typing an accent onto `e` replaces the `e` with `é`, and is still labeled typing.
- **What if a canceled composition had begun over selected text, and the platform doesn't put that text back?** "Leaves no edit behind" and "turns the old text into exactly the new" can't both hold. We report the deletion of the selection, since the editor's copy would otherwise be wrong from then on.
- **Is typing `a` over a selected `a` an edit?** It looks just like pressing the right arrow, so we say that it isn't.

## Rules that must always hold
1. Applying the edit to the old text gives exactly the new text, and there's no edit if the text is the same.
2. An edit never splits a character, in the old text or in the new.
3. When several edits would do, one that agrees with both selections wins. So what I type, paste or delete at my selection is reported there, even in a run of the same letter.
4. What I'm still composing isn't reported, and it becomes one edit when I commit it.
5. A composition that I cancel leaves no edit behind.
6. An editor that applies every edit has the same text as the field whenever nothing is being composed.

## Other rules that a user would notice
- An edit agrees with both selections if it's made at the old one and leaves the new one, if it drags the selected text, or if it's elsewhere and the selection stays with its text.
- If no edit agrees, the smallest is reported, as near to the new selection as it can be. It's never stretched to reach a caret.
- Changes in several places at once are one edit that spans them all, unless they're a drag.
- A correction covers whole words, and the key that set it off if both come in one report. In Chinese, Japanese, Korean, Thai, Lao, Khmer and Burmese it covers only the characters that changed.
- A closing bracket or a selected completion that comes with a typed character is part of the typing.
- A drag may lose or gain one space at each of its two places. If the platform reports it in two steps, it's two edits.
- A selection may be given backward, and a caret may be between the code points of one character.
- Underlining text that's already there isn't an edit. A change to underlined text, or a backspace that starts the underlining, waits for the commit.
- A committed composition that only removes text is labeled as that kind of deletion.
- If a keyboard commits part of its input and goes on composing the rest, the committed part is an edit of its own.
- A tracker that starts during a composition takes all of the field's text as committed.
