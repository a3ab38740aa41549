// The form that files the draft.
import calls
import editing { Draft }
import ../desk/calendar
import ../desk/changes
import ../desk/saving
import ../forms/form_parts { Field, KeepTyping }
import ../rules/refusal { Refusal }
import ../rules/returns { Report }
import ../rules/units { Name }

data Typed { reference: Name }

// `report` is the draft that's on the screen, if there is one.
pub view FilingForm(report: Report?, on.filed) {
  var typed = Draft<Typed>.blank()

  // What another tab does to the draft may be out of sight, or come just before the press. So it
  // only counts as seen once a press has been refused for it.
  var seen: Report? = none
  var changes_heard = saving.outside_changes

  task follow_the_draft {
    restart on report, saving.outside_changes

    if saving.outside_changes == @changes_heard { @seen = report }
    @changes_heard = saving.outside_changes
  }

  fn file(filled: Typed) {
    shown = replace(edit @seen, report) else fail calls.invalid(Refusal.draft_altered.message)
    today = calendar.today
    changes.submit(book => book.file_return(filled.reference, shown, today))
    changes.announce("Filed {filled.reference}.", kind: :success)
  }

  <form
    id="filing"
    edits={edit @typed}
    key="filing"
    on.submit={
      file(form)
      form.reset()
      on.filed()
    }
  >
    <KeepTyping form_id="filing"/>
    <Field label="Return reference">
      <input autocomplete="off" value={edit @typed.reference}/>
    </Field>
    <button class="primary" disabled={report is none}>"File the return"</button>
  </form>
}
