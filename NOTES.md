# Notes

## Open questions about the spec
- **Is a character a code point, or what a person sees?** We take it to be what a person sees (a grapheme cluster). So typing an accent onto `e` replaces the `e` with `é`, and is still labeled typing.
- **What if a canceled composition had begun over selected text, and the platform doesn't put that text back?** "Leaves no edit behind" and "turns the old text into exactly the new" can't both hold. We report the deletion of the selection, since the editor's copy would otherwise be wrong from then on.
- **Is typing `a` over a selected `a` an edit?** It looks just like pressing the right arrow, so we say that it isn't.

## Rules that must always hold
1. Applying the edit to the old text gives exactly the new text, and there's no edit if the text is the same.
2. An edit never splits a character, in the old text or in the new.
3. When several edits would do, one that agrees with both selections wins. So what I type, paste or delete at my selection is reported there, even in a run of the same letter.
4. What I'm still composing isn't reported, and it becomes one edit when I commit it.
5. A composition that I cancel leaves no edit behind.
6. An editor that applies every edit has the same text as the field whenever nothing is being composed.
