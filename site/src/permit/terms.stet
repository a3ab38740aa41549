// The screen for the permit's terms.
import calls { Edit }
import editing { Draft }
import form_state
import ../desk
import ../desk/changes
import ../desk/saving
import ../forms/form_parts { Field, KeepTyping }
import ../keys { KeyList }
import ../rules/permit { Permit }
import ../shell { Shell }
import ./book_files { BookFiles }

view Terms() at "/permit" in Shell {
  <title>"Permit · Drawdown"</title>
  <header>
    <hgroup>
      <h1>"Permit"</h1>
      <p>"These terms apply to every lot, including those that are already in the log."</p>
    </hgroup>
  </header>
  <div class="columns">
    <section class="terms"><h2>"Terms"</h2><TermsForm/></section>
    <BookFiles/>
    <KeyList/>
  </div>
}

view TermsForm() {
  var draft = Draft.of(desk.book.permit)

  fn save(edited: Edit<Permit>) {
    permit = form_state.typed(edited)
    changes.submit(book => {
      // Someone who puts their own name on the example has made it theirs.
      if permit.holder != book.permit.holder { book.is_example = false }
      book.save_permit(permit)
    })

    changes.announce(
      "{if saving.is_unsaved { "Changed" } else { "Saved" }} the terms.",
      kind: :success,
    )
  }

  <form
    id="terms"
    edits={edit @draft}
    key="terms"
    on.submit={
      save(form)
      form.reset()
    }
  >
    <KeepTyping form_id="terms"/>
    <div class="fields">
      <Field label="Holder"><input value={edit @draft.holder}/></Field>
      <Field label="Permit number"><input value={edit @draft.number}/></Field>
      <Field label="Time to export" unit="months" hint="Counted from each lot's arrival.">
        <input inputmode="numeric" value={edit @draft.months}/>
      </Field>
      <Field label="Permit ends" hint="If it does, no lot's time runs past it.">
        <input type="date" value={edit @draft.ends}/>
      </Field>
      <Field label="Scrap allowance" unit="%" hint="This much of a lot may be scrapped free.">
        <input inputmode="numeric" value={edit @draft.scrap_allowance}/>
      </Field>
      <Field
        label="Currency"
        hint={
          if desk.book.returns.is_empty() {
            "Changing it converts nothing."
          } else {
            "It stays as it is while a return is filed."
          }
        }
      >
        <input autocapitalize="characters" value={edit @draft.currency}/>
      </Field>
      <Field label="Recent pace" unit="days" hint="Exports are averaged over this long.">
        <input inputmode="numeric" value={edit @draft.pace_days}/>
      </Field>
    </div>
    <footer><button class="primary">"Save the terms"</button></footer>
  </form>
}
