// A question, an answer, or the note on a settlement.
pub type Remark = Text
  where not it.is_blank() and it.char_count() <= 500, "Write something, in up to 500 characters."
