import typist { Field, Span, Tracker }

import ./notation { field, tracked }
import ./samples { selections }

test "without a composition, every change is reported at once" {
  expect tracked(["aa|", "a|a", "aa|a", "a|a"]) == ["typing: a(→a)a", "backspace: a(a→)a"]
  expect tracked(["aa|\u{301}", "aaa|\u{301}"]) == ["typing: a(→a)a\u{301}"]
}

test "provisional input becomes one edit when it's committed" {
  expect tracked(["a|b", "a<k|>b", "a<き|>b", "a<きょう|>b", "a<[今日]>b"]) == []
  expect tracked(["a|b", "a<k|>b", "a<きょう|>b", "a<今日|>b", "a今日|b"])
    == ["composition: a(→今日)b"]
  expect tracked(["caf|", "caf<´|>", "café|"]) == ["composition: caf(→é)"]
  expect tracked(["|", "<t|>", "<te|>", "<teh|>", "the |"]) == ["composition: (→the )"]
}

test "a composition replaces the selection that it began over" {
  expect tracked(["[今日]は", "<|>は", "<k|>は", "<[今]年>は", "今年|は"])
    == ["composition: (今日→今年)は"]
}

test "a composition may be spelled like the selection that it replaces" {
  expect tracked(["[ni]", "<n|>", "<ni|>", "你|"]) == ["composition: (ni→你)"]
  expect tracked(["[ni]", "<n|>", "<ni|>", "<ni|>", "n|"]) == ["composition: (ni→n)"]
  expect tracked(["[ni]", "<x|>", "<ni|>", "n|"]) == ["composition: (ni→n)"]
  expect tracked(["[今日]", "<[今日]>", "京|"]) == ["composition: (今日→京)"]
}

test "after a tap in input that's spelled like the selection, it's just an underlined word" {
  expect tracked(["[ni]", "<n|>", "<ni|>", "<n|i>", "<nx|i>", "nx|i"]) == ["composition: n(→x)i"]
}

test "a composition that's committed by a tap elsewhere stays where it was" {
  expect tracked(["a|aa", each("a<a|>aa", "a<x|>aa"), each("|aaaa", "aaaa|")])
    == ["composition: a(→a)aa"]
  expect tracked(["<hell|lo> x", "<hel|lo> x", "hello x|"]) == ["backspace: hel(l→)lo x"]
}

test "a canceled composition leaves no edit" {
  expect tracked(["a|b", "a<k|>b", "a<か|>b", "a|b"]) == []
  expect tracked(["a|b", "a<k|>b", "a<|>b", "a|b"]) == []
  expect tracked(["[今日]", "<[今日]>", "<京|>", "今日|"]) == []
  expect tracked(["a|a", "a<k|>a", "a|a", "aa|a"]) == ["typing: a(→a)a"]
}

test "a composition that's canceled after its underline has shifted leaves no edit" {
  expect tracked([
    "ab|cd",
    "ab<k|>cd",
    "<abk|>cd",
    "a<bkk|c>d",
    each("ab|cd", "<ab|cd>", "ab<cd|>"),
  ]) == []
}

test "a cancel in repeated text doesn't pass for a commit" {
  expect tracked(["<o|>o", "<o|>", "<o|>o", "o|o"]) == []
  expect tracked(["<[o]>o", "<o|>", "<[o]>o", "[o]o"]) == []
}

test "after keys that undo one another, the next is placed by the real caret" {
  expect tracked(["<|ooo>", "<o|ooo>", "<oo|oo>", "<o|oo>", "<oo|oo>", "oo|oo"])
    == ["composition: o(→o)oo"]
}

test "if a canceled composition cost the selected text, just that loss is reported" {
  expect tracked(["a[bc]d", "a<k|>d", "a|d"]) == ["deletion: a(bc→)d"]
}

test "a conversion and a key that only remove text are a deletion, and an undo isn't" {
  converted: List<Str> = ["x ab|", "x <ab|>", "x <b|>", "x <|b>"]
  expect tracked(converted + ["x|b"]) == ["deletion: x( a→)b"]
  expect tracked(["a b c|", "a b <ck|>", "|a c"]) == ["other: a( b→) c"]
}

test "any conversion that only removes text is labeled as a deletion" {
  word = each("cats", "a a", "今日は")
  for removed in selections(word) {
    rest = word[..removed.start] + word[removed.end..]
    for was in selections(word) {
      for now in selections(rest) {
        var tracker = Tracker(Field(word, was, Span(0, word.size)))
        expect tracker.update(Field(rest, now, Span(0, rest.size))) is none
        change = tracker.update(Field(rest, now)) else continue
        if change.inserted.is_empty() {
          expect change.label is :backspace | :forward_delete | :deletion
        }
      }
    }
  }
}

test "the editor can cancel a composition, and get the selected text back" {
  var tracker = Tracker(field("a[bc]d"))
  expect tracker.update(field("a<k|>d")) is none
  restored = tracker.cancel()
  expect restored == field("a[bc]d")
  expect tracker.update(restored) is none
  expect tracker.update(field("ax|d"))?.label == :typing
}

test "underlining a word that's already there changes nothing" {
  expect tracked(["hello| you", "<hello|> you", "hello <y|ou>", "hello y|ou"]) == []
  expect tracked(["hello|", "<hel|lo>", "<hell|lo>", "hell|lo"]) == ["composition: hel(→l)lo"]
  expect tracked(["hello|", "<hello|>", "hello |"]) == ["typing: hello(→ )"]
  expect tracked(["[hello]", "<hello|>", "hello |"]) == ["typing: hello(→ )"]
  expect tracked(["teh|", "<teh|>", "the |"]) == ["correction: (teh→the )"]
  expect tracked(["<x|> no no no", "x no |no"]) == ["other: x no (no →)no"]
  expect tracked(["a a <x|>", "a a |a x"]) == ["other: a (→a )a x"]
}

test "a dragged word may be underlined before it leaves, or as it lands" {
  expect tracked(["one [two]", "one <[two]>", "[two] one"]) == ["drag: (→two )one( two→)"]
  expect tracked(["[one] two", "two <[one]>", "two [one]"]) == ["drag: (one →)two(→ one)"]
}

test "a drag within an underlined word is still a drag when it's committed" {
  expect tracked(["<te[h]>", "<t[h]e>", "the|"]) == ["drag: t(→h)e(h→)"]
}

test "input over a selection isn't a drag, even if it's the same letters in another order" {
  expect tracked(["k[kaa]", "k<aa|k>", "kaak|"]) == ["composition: k(kaa→aak)"]
}

test "an undo somewhere else is no composition, though the selected word is underlined" {
  expect tracked(["no no <[x]>", "|no x"]) == ["other: (no →)no x"]
  expect tracked(["a b <[x]>", "a no |b x"]) == ["other: a (→no )b x"]
}

test "text that goes in beside a selected word leaves it alone, though it's underlined" {
  expect tracked(["<[cat]> dog", each("- [cat] dog", "- <[cat]> dog")]) == ["other: (→- )cat dog"]
  expect tracked(["<[cat]> dog", each("[cat], dog", "<[cat]>, dog")]) == ["other: cat(→,) dog"]
}

test "text that goes in on both sides of a selected word is one edit that spans it" {
  expect tracked(["x <[word]> y", "x **[word]** y"]) == ["other: x (word→**word**) y"]
}

test "part of a composition can be committed while the rest goes on" {
  expect tracked(["|", "<今日はいい|>", "今日は<いい|>", "今日は<良い|>", "今日は良い|"])
    == ["composition: (→今日は)", "composition: 今日は(→良い)"]
  expect tracked(["|", "<今日はいい|>", "今日は<いい|>", "今日は|"]) == ["composition: (→今日は)"]
}

test "the first part of a composition to be committed replaces all of the selection" {
  expect tracked(["[abc]", "<k|>", "っ<k|>", "っか|"])
    == ["composition: (abc→っ)", "composition: っ(→か)"]
  expect tracked(["[いい]", "<今日はいい|>", "今日は<いい|>"]) == ["composition: (いい→今日は)"]
  expect tracked(["[今日の朝]", "<[今日]はあの>", "今日は<[あの]>"])
    == ["composition: (今日の朝→今日は)"]
}

test "part of a reconversion can be committed, and the rest goes on waiting" {
  expect tracked(["<今日はいい|>", "<京は良|>", "京は<良|>"]) == ["composition: (今日はいい→京は)"]
}

test "a Korean consonant can move on to the next syllable" {
  expect tracked(["|", "<ㅎ|>", "<하|>", "<한|>", "하<나|>", "하나|"])
    == ["composition: (→하)", "composition: 하(→나)"]
}

test "a correction that comes with the start of a composition is reported without it" {
  expect tracked(["teh|", each("the <c|>", "the <h|>")]) == ["correction: (teh→the )"]
}

test "a correction elsewhere leaves the underlined word alone" {
  corrected: List<Str> = ["teh <cat|>", "teh <cats|>", "the <cats|>"]
  expect tracked(corrected + ["the cat|"]) == ["correction: (teh→the) cat"]
  expect tracked(corrected + ["the cats|"])
    == ["correction: (teh→the) cat", "composition: the cat(→s)"]
  expect tracked(["teh <cat|>", "the <cats|>", "the cat|"]) == ["correction: (teh→the) cat"]
  expect tracked([
    "helo <bo|ok>", "helo <boo|ok>", "helo <booo|k>", "hello <booo|k>", "hello booo|k",
  ]) == ["correction: (helo→hello) book", "composition: hello bo(→o)ok"]
}

test "text that stays underlined when its word is split isn't new input" {
  expect tracked(["<alot|>", "a <lot|>", "a lot|"]) == ["correction: (alot→a lot)"]
  expect tracked(["<cafe|>", "<cafe>\u{301}|", "cafe\u{301}|"]) == ["typing: caf(e→e\u{301})"]
  expect tracked(["<a|b>", "<ax|b>", "<axb|>", "<axby|>", "<ax|by>", "ax <|by>", "ax |by"])
    == ["composition: a(b→x by)"]
  expect tracked(["<abc|>d", "<xbc|>d", "<xb|>cy"]) == ["composition: (abcd→xbcy)"]
  expect tracked(["o[a1 ]2", "<o|a1k> 2", "o <|a1k> 2"]) == ["composition: o(a1→ a1k) 2"]
}

test "the editor's cancel gives back all the text that was committed" {
  var tracker = Tracker(field("teh <cat|>"))
  _ = tracker.update(field("teh <cats|>"))
  _ = tracker.update(field("the <cats|>"))
  expect tracker.cancel() == field("the cat|")
}

test "a commit that comes with the next composition isn't placed by a caret inside it" {
  expect tracked(["|", "<きょう|>", "<[今日]>", "今日<は|>", "今日は|"])
    == ["composition: (→今日)", "composition: 今日(→は)"]
  expect tracked(["[a]a", "<|ak>a", "ak<x|>a"]) == ["composition: (a→ak)a"]
}

test "a composition is committed when the next begins somewhere else" {
  expect tracked(["|ㅋ", "<ㅋ|>ㅋ", "ㅋ<ㅋ|>ㅋ"]) == ["composition: (→ㅋ)ㅋ"]
  expect tracked(["a|", "a<a|>", "<a|>a"]) == ["composition: a(→a)"]
  expect tracked(["cat| dog", "<cats|> dog", "cats <dogs|>", "cats dog|"])
    == ["composition: cat(→s) dog"]
}
