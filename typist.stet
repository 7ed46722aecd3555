// Infers the edit behind a text field's new contents, from the selections before and after.

pub module

import ./edits
import ./field

pub type Span = field.Span
pub type BadSpan = field.BadSpan
pub type Field = field.Field
pub type Label = edits.Label
pub type Edit = edits.Edit
