import typist { Field, Span }

import ./notation { inferred }

test "a drag leaves the text that it passes alone" {
  expect inferred("[ab]cde", "cd[ab]e") == "drag: (ab→)cd(→ab)e"
  expect inferred("abc[de]", "a[de]bc") == "drag: a(→de)bc(de→)"
}

test "the selections say which of two neighbors moved" {
  expect inferred("[a]b", "b[a]") == "drag: (a→)b(→a)"
  expect inferred("a[b]", "[b]a") == "drag: (→b)a(b→)"
}

test "a drag may leave a caret after the text" {
  expect inferred("[ab]cde", "cdab|e") == "drag: (ab→)cd(→ab)e"
}

test "a dragged word may lose and gain a space" {
  expect inferred("a [big] red bus", "a red [big] bus") == "drag: a (big →)red (→big )bus"
  expect inferred("[one] two", "two [one]") == "drag: (one →)two(→ one)"
  expect inferred("one [two]", "[two] one") == "drag: (→two )one( two→)"
}

test "the selection may take in the space that a dragged word gains" {
  expect inferred("[one] two", "two[ one]") == "drag: (one →)two(→ one)"
  expect inferred("[one] two three", each("two [one ]three", "two one |three"))
    == "drag: (one →)two (→one )three"
}

test "a space that goes missing beside the selection isn't a drag" {
  expect inferred("1 + [2] + 3", "1 +[2] + 3") == "other: 1 +( →)2 + 3"
}

test "a word that gains a space on both sides isn't a drag" {
  expect inferred("[one] two three", "two three one |") == "other: (one two three→two three one )"
}

test "a move that would split a character isn't reported as a drag" {
  expect inferred("[x] \r\n", " \r[x]\n") == "other: (x \r\n→ \rx\n)"
  expect inferred("🇩[x]🇪y", "🇩🇪y[x]") == "other: (🇩x🇪y→🇩🇪yx)"
}

type Letter = a | b | space
type Letters = List<Letter> where 1 <= it.size <= 4

fn spelled(letters: Letters) -> Text {
  letters.map(letter => if letter == :space { " " } else { letter.name }).join("")
}

test "any drag that changes the text is found" (parts: [Letters; 4], is_forward: Bool) {
  [head, moved, passed, tail] = parts.map(spelled) else panic("there are four parts")
  left = Field(head + moved + passed + tail, Span(head.size, head.size + moved.size))
  start = head.size + passed.size
  right = Field(head + passed + moved + tail, Span(start, start + moved.size))
  if left.text == right.text { return }

  (from, to) = if is_forward { (left, right) } else { (right, left) }
  expect typist.infer(from, to) == typist.Edit {
    label: :drag,
    removed: from.selection,
    at: to.selection.start,
    inserted: moved,
  }
}

// Where a platform takes a space away with a word, or adds one.
type Padding = bare | before | after

fn padded(word: Str, padding: Padding) -> Text {
  match padding {
    :bare => word
    :before => " {word}"
    :after => "{word} "
  }
}

test "a drag is found whichever spaces go with it, and however it ends up selected" {
  taken = padded("cat", each(Padding.all))
  put = padded("cat", each(Padding.all))
  dropped = each(put.replace("cat", "[cat]"), put.replace("cat", "cat|"), "[{put}]", "{put}|")
  selected = taken.replace("cat", "[cat]")
  expect inferred("1{selected}23", "12{dropped}3") == "drag: 1({taken}→)2(→{put})3"
  expect inferred("12{selected}3", "1{dropped}23") == "drag: 1(→{put})2({taken}→)3"
}
