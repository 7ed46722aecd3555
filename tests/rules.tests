// The rules in NOTES.md about a single edit, tried on generated fields.

import typist { Field }

import ./samples { Pieces, breaks, fields, joined }

fn expect_rules(old_field: Field, new_field: Field) {
  change = typist.infer(old_field, new_field) else {
    expect old_field.text == new_field.text
    return
  }

  expect old_field.text != new_field.text
  expect change.apply(old_field.text) == new_field.text

  old_breaks = breaks(old_field.text)
  new_breaks = breaks(new_field.text)
  expect old_breaks.has(change.removed.start) and old_breaks.has(change.removed.end)
  expect new_breaks.has(change.at) and new_breaks.has(change.at + change.inserted.size)
}

test "the rules hold for any change to any text" (
  head: Pieces,
  removed: Pieces,
  added: Pieces,
  tail: Pieces,
  picks: [(u8, u8); 16],
) {
  old_fields = fields(joined(head + removed + tail))
  new_fields = fields(joined(head + added + tail))
  for (old_pick, new_pick) in picks {
    expect_rules(
      old_fields[Int(old_pick) % old_fields.size],
      new_fields[Int(new_pick) % new_fields.size],
    )
  }
}
