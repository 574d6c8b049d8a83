// The notes that the lead has left on a rule, by settling its splits and overturning its cases.
import editing { Draft }
import ../../src/notes { Note }
import ../../src/texts { NoteText }
import ./layout { FormButtons, LongField }

const shown_at_first = 3

pub view RuleNotes(rule_id: Text, may_reword: Bool = false) {
  live all_notes = Server.notes.for_rule(rule_id)
  var shows_all = false

  found = @all_notes else return

  if found.is_empty() { return }
  <div class="notes">
    <h3 class="eyebrow">"Notes for next time"</h3>
    for i, note in found if @shows_all or i < shown_at_first {
      <NoteView note={note} may_reword={may_reword}/>
    }
    if found.size > shown_at_first and not @shows_all {
      <button class="link" on.click={@shows_all = true}>"Show all {found.size} notes"</button>
    }
  </div>
}

view NoteView(note: Note, may_reword: Bool) {
  var is_editing = false

  <EditableNote
    case_id={note.case_id}
    text={note.text}
    is_on_appeal={note.is_on_appeal}
    is_editing={edit @is_editing}
  >
    <small class="muted">
      <a href="/cases/{note.case_id}">"Case {note.number}"</a>
      if note.choice is :keep { " · kept" } else { " · removed" }
      if note.is_on_appeal { " on appeal" }
      if may_reword {
        " · "
        <button
          class="link"
          aria-label="Reword the note on case {note.number}"
          on.click={@is_editing = true}
        >
          "Reword"
        </button>
      }
    </small>
  </EditableNote>
}

// A note with `children` below it, or while `is_editing`, the form that rewords it.
pub view EditableNote(
  case_id: Text,
  text: NoteText,
  is_on_appeal: Bool,
  edit is_editing: Bool,
  children: view(),
) {
  <div class="note">
    if @is_editing {
      <NoteEditor
        case_id={case_id}
        text={text}
        is_on_appeal={is_on_appeal}
        on.close={@is_editing = false}
      />
    } else {
      <p class="written">{text}</p>
      children()
    }
  </div>
}

view NoteEditor(case_id: Text, text: NoteText, is_on_appeal: Bool, on.close) {
  var draft = Draft.of(text)

  <form
    edits={edit @draft}
    key={case_id}
    on.submit={
      await Server.notes.reword(case_id, form)
      on.close()
    }
  >
    <LongField label="Note" value={edit @draft} required autofocus/>
    if is_on_appeal { <p class="muted">"The appellant will read this note."</p> }
    <FormButtons submit="Save note" on.cancel={on.close()}/>
  </form>
}
