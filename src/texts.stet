// The kinds of text that people type. A form shows the message that follows each `where`.

pub type UserName = Text
  where not it.is_blank() and it.char_count() <= 100, "Enter a name of up to 100 characters."

pub type TopicTitle = Text
  where not it.is_blank() and it.char_count() <= 120, "Enter a title of up to 120 characters."

pub type PostText = Text
  where not it.is_blank() and it.char_count() <= 5_000, "Write a post of up to 5,000 characters."

pub type RuleTitle = Text
  where not it.is_blank() and it.char_count() <= 60, "Name the rule in up to 60 characters."

pub type RuleText = Text
  where not it.is_blank() and it.char_count() <= 600, "Explain the rule in up to 600 characters."

pub data Wording { title: RuleTitle, text: RuleText }

pub type NoteText = Text
  where not it.is_blank() and it.char_count() <= 400, "Write a note of up to 400 characters."

pub type ReasonText = Text
  where not it.is_blank() and it.char_count() <= 1_000, "Give a reason of up to 1,000 characters."

pub type RemarkText = Text where not it.is_blank() and it.char_count() <= 280

// A remark as it's sent. A blank one counts as none, so it isn't refused.
pub type TypedRemark = Text
  where it.is_blank() or it.char_count() <= 280, "A remark can have up to 280 characters."
