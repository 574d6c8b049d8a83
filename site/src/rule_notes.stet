// The notes that the lead has left on a rule, by settling its splits.
import editing { Draft }
import ../../src/notes { Note }
import ./layout { FormButtons, LongField }

const shown_at_first = 3

pub view RuleNotes(rule_id: Text, may_reword: Bool = false) {
  live all_notes = Server.notes.for_rule(rule_id)
  var shows_all = false

  found = @all_notes else return

  if found.is_empty() { return }
  <div class="notes">
    <h3 class="eyebrow">"Notes for next time"</h3>
    for i, note in found if @shows_all or i < shown_at_first {
      <NoteView note={note} may_reword={may_reword}/>
    }
    if found.size > shown_at_first and not @shows_all {
      <button class="link" on.click={@shows_all = true}>"Show all {found.size} notes"</button>
    }
  </div>
}

view NoteView(note: Note, may_reword: Bool) {
  var is_editing = false

  <div class="note">
    if @is_editing {
      <NoteEditor note={note} on.close={@is_editing = false}/>
    } else {
      <p class="written">{note.text}</p>
      <small class="muted">
        <a href="/cases/{note.case_id}">"Case {note.number}"</a>
        if note.choice is :keep { " · kept" } else { " · removed" }
        if may_reword {
          " · "
          <button
            class="link"
            aria-label="Reword the note on case {note.number}"
            on.click={@is_editing = true}
          >
            "Reword"
          </button>
        }
      </small>
    }
  </div>
}

view NoteEditor(note: Note, on.close) {
  var draft = Draft.of(note.text)

  <form
    edits={edit @draft}
    key={note.case_id}
    on.submit={
      await Server.notes.reword(note.case_id, form)
      on.close()
    }
  >
    <LongField label="Note" value={edit @draft} required autofocus/>
    <FormButtons submit="Save note" on.cancel={on.close()}/>
  </form>
}
