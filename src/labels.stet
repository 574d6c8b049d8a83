// What the team's screens call someone. Names needn't be unique, but the team has to know who gave
// a verdict or wrote a post. So a shared name gets a tag, which the list of people shows too.
import text_search
import unicode
import ./account
import ./state { State }
import ./unseen

const tag_size = 4

// Names that are easily taken for each other have the same key.
pub fn likeness_key(name: Str) -> Text {
  text_search.fold(unicode.nfkc(unseen.as_seen(name))).replace(" ", "")
}

pub fn label_of(db: State, user_id: Str) -> Text {
  spec own_name = unseen.without_direction_marks(db.names.row(user_id) else "")
  claim result == own_name or result.starts_with("{own_name}#")

  name = account.name_of(db, user_id)
  if needs_tag(db, name) { "{name}#{tag(user_id)}" } else { name }
}

// A name with a # in it could pass for someone else's label.
fn needs_tag(db: State, name: Str) -> Bool {
  key = likeness_key(name)
  key.has('#') or db.names.count_by(it => it.likeness, key) > 1
}

// The end of an id is random.
fn tag(user_id: Str) -> Str { user_id[user_id.size - tag_size..] }
