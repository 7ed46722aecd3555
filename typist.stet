// Infers the edit behind a text field's new contents, from the selections before and after.

pub module

must only panic explicitly

import ./edits
import ./field
import ./inference
import ./tracker

pub type Span = field.Span
pub type BadSpan = field.BadSpan
pub type Field = field.Field
pub type Utf16Field = field.Utf16Field
pub type Label = edits.Label
pub type Edit = edits.Edit
pub type Utf16Edit = edits.Utf16Edit
pub type Received = tracker.Received
pub type Utf16Received = tracker.Utf16Received
pub type ReceivedText = tracker.ReceivedText
pub type Utf16ReceivedText = tracker.Utf16ReceivedText
pub type Tracker = tracker.Tracker

// Returns the likeliest edit between two states of a field, or none if the text is the same.
// It takes composing text for final, so use a Tracker to follow a live field.
pub fn infer(old_field: Field, new_field: Field) -> Edit? {
  claim never panics
  claim terminates

  inference.infer(old_field, new_field)
}
