// What people type. A form shows the message that follows each `where`.

pub type Title = Text
  where not it.is_blank() and it.char_count() <= 120, "Enter up to 120 characters."

pub type Remark = Text where it.char_count() <= 4_000, "Keep this to 4,000 characters."
pub type Statement = Remark where not it.is_blank(), "Write something here."
