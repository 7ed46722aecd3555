// Reads one report, to see what it commits and what goes on waiting. The steps go from the surest
// evidence to the weakest, and the first that fits decides. In the examples, `|` is the caret,
// `[…]` is selected and `<…>` is underlined.
//
// 1. A key in the underlined word, with a correction beside it, is taken apart (`before_key`, in
//    corrections_beside.stet). This is first, since it keeps the old word and the input both.
//    `Tracker.update` does it, and then each half takes the steps below.
// 2. A key or a drag away from the underline is committed alone (`key_elsewhere`). The selections
//    show just where it was.
// 3. If the underline itself shows what's input, that waits and the rest is committed. Nearly every
//    report ends here. This step and the next two are in `settled_in`.
// 4. A change that no key explains is committed alone, if the same input is still underlined
//    (`with_change_beside`). Its letters then needn't be told apart.
// 5. Otherwise text has changed outside an underline that may hold both old letters and new ones
//    (`without_new_letters`). The rule about my word decides if it can (my_word.stet), and the
//    guesses from spelling if it can't (spelling.stet).

part of tracker

// What a report does to a tracker.
data Reading {
  change: Edit? = none,
  // It's none if the committed field stays just as it is.
  committed: Field? = none,
  touched: Touched?,
  before_taps: Span,
}

fn Tracker.reading_of(self, field: Field) -> Reading {
  if @key_elsewhere(field) is some(reading) { return reading }

  (touched, before_taps) = @after_keys_and_taps(field)
  match @settled_in(field, touched) {
    :nothing => Reading { touched, before_taps }
    :change_beside(settled) => @commit_beside(settled, field)
    :part(settled) => @commit(settled, field, touched, before_taps)
  }
}

// Commits a key or a drag away from the underline, which is placed by the real selections.
fn Tracker.key_elsewhere(self, field: Field) -> Reading? {
  if not is_elsewhere(@shown, field) or @is_back_at_start(field) { return none }

  previous = try @shown.composing
  settled = try @with_piece_restored(field)
  before = try with_real_selection(@committed.text, @shown)
  after = try with_real_selection(settled.text, field)
  before_taps = @before_taps.shifted((try field.composing).start - previous.start)
  Reading {
    change: infer(before, after),
    touched: @touched?.moved(@shown, field, settled),
    committed: to_go_on_from(settled, field),
    before_taps: if before_taps.is_in(field.text) { before_taps } else { field.selection },
  }
}

// What a report commits. Each case holds the field without the input that goes on waiting.
type Settled = nothing | change_beside(Field) | part(Field)

fn Tracker.settled_in(self, field: Field, touched: Touched?) -> Settled {
  composing = field.composing else return :part(@as_keyboard_left_it(field))

  // Android underlines whichever word the caret is in, which is no input at all.
  if field.text == @committed.text and field.text == @shown.text { return :part(field) }

  // In repeated text, a cancel could pass for a commit that the next composition happens to undo.
  if @is_back_at_start(field) { return :part(field) }

  // The last composition is committed, and this one waits: `|`, `<ㅋ|>`, `ㅋ<ㅋ|>`.
  if has_moved_on(@shown, field, composing) { return :part(@shown) }

  // Only underlined text has changed, so it all waits.
  if around(composing, field.text).fits(@committed.text, field.text) { return :nothing }

  // A word that stays selected holds no input: `<[cat]> dog`, `- <[cat]> dog`.
  if composing == field.selection and @stays_selected(field) { return :part(field) }

  if touched is none and @with_change_beside(field) is some(settled) {
    return :change_beside(settled)
  }

  :part(@without_new_letters(field, composing, touched))
}

// Returns the committed field with a change that was made beside a composition that goes on.
fn Tracker.with_change_beside(self, field: Field) -> Field? {
  claim if result is some(settled) {
    settled.composing is none
      and settled.text != field.text
      and field.composing is some(span)
      and differs_only_in(span, field.text, settled.text)
  }

  composing = try field.composing
  previous = try @shown.composing
  if not corrections_beside.keeps_input(@shown.text, previous, field.text, composing) {
    return none
  }

  // If the underline holds no input, then all of the report is committed, selection and all.
  settled = try @with_piece_restored(field)
  if settled.text == field.text { none } else { settled }
}

// Takes out the underlined letters that are new input. All the rest of the report is committed.
fn Tracker.without_new_letters(self, field: Field, composing: Span, touched: Touched?) -> Field {
  proved require composing.is_in(field.text)

  edited = @as_last_edited(field) else field
  change = infer(@committed, edited) else return edited
  stretch = touched?.in_place_of(change, @committed, edited)

  // Dragged text is old, though it may be underlined as it lands: `[one] two`, `two <[one]>`.
  if stretch is none and change.label == :drag { return edited }

  // The rule comes before the guesses, since a correction can supply any letter and fool those.
  new_letters = match my_word.verdict(@committed.text, @shown, field) {
    some(:commit) => none
    some(:wait) => composing
    none => {
      report = Report {
        field: edited,
        underline: composing,
        last: Place { text: @shown.text, span: @shown.composing else @committed.selection },
        committed: @committed,
        piece: @composition()?.piece,
      }

      report.new_letters(stretch else around(change.removed, @committed.text))
    }
  }

  input = new_letters else return edited
  Field.settled(without(field.text, input), Span.caret(input.start))
}

// Whether the report undoes all that was waiting. Input over a selection may just be spelled like
// it.
fn Tracker.is_back_at_start(self, field: Field) -> Bool {
  field.text == @committed.text
    and (@committed.selection.is_empty() or field.selection == @committed.selection)
}

// Whether the last composition was left as it stood, and this one is somewhere else. Keyboards
// often report both at once.
fn has_moved_on(shown: Field, field: Field, composing: Span) -> Bool {
  proved require composing.is_in(field.text)

  previous = shown.composing else return false
  splice = around(composing, field.text)
  if previous.is_empty() or not splice.fits(shown.text, field.text) { return false }
  replaced = splice.span_in(shown.text)
  replaced.end <= previous.start or previous.end <= replaced.start
}

// Puts back the committed text that the last report's underline stood in for, and its selection.
fn Tracker.with_piece_restored(self, field: Field) -> Field? {
  composing = try field.composing
  Composition { underline, piece } = try @composition()
  old_letters = try @committed.text.slice(piece.start, piece.end)
  text = field.text[..composing.start] + old_letters + field.text[composing.end..]

  was = if piece.covers(@committed.selection) {
    @committed.selection
  } else {
    Span.caret(piece.end)
  }

  selection = was.shifted(composing.start - underline.start)
  if selection.is_in(text) { Field.settled(text, selection) } else { none }
}

// Returns what keys have changed once this report is counted, if keys explain all of it, and where
// the last change left the selection.
fn Tracker.after_keys_and_taps(self, field: Field) -> (Touched?, Span) {
  if field.text != @shown.text { return (@touched_by(field), field.selection) }

  // A tap only moves the selection. Some keyboards move the underline along with it, and that
  // counts too if a key or a drag is waiting, since its place is already known.
  is_tap = field.composing == @shown.composing or @as_last_edited(field) is not none
  (@touched, if is_tap { @before_taps } else { field.selection })
}

// Adds the key that changed the text to the earlier ones, or returns none if no key did.
fn Tracker.touched_by(self, field: Field) -> Touched? {
  if @touched is some(earlier) { return earlier.with_key(@shown, field) }
  is_first = @shown.text == @committed.text and @shown.selection == @committed.selection
  if is_first { Touched.by_one_key(@shown, field) } else { none }
}
