// The screen for the permit's terms.
import editing { Draft }
import widgets/toasts
import ../desk
import ../forms/form_parts { submit }
import ../keys { KeyList }
import ../rules/permit { Permit }
import ../shell { Shell }
import ./book_files { BookFiles }

view Terms() at "/permit" in Shell {
  <title>"Permit · Drawdown"</title>
  <header>
    <hgroup>
      <h1>"Permit"</h1>
      <p>"These terms apply to every lot, including those that are already in the log."</p>
    </hgroup>
  </header>
  <div class="columns">
    <section class="terms"><h2>"Terms"</h2><TermsForm/></section>
    <BookFiles/>
    <KeyList/>
  </div>
}

view TermsForm() {
  var draft = Draft.of(desk.book.permit)

  fn save(permit: Permit) {
    submit(book => {
      // Someone who puts their own name on the example has made it theirs.
      if permit.holder != book.permit.holder { book.is_example = false }
      book.permit = permit
    })

    toasts.show("Saved the terms.", kind: :success)
  }

  <form
    edits={edit @draft}
    key="terms"
    on.submit={
      save(form)
      form.reset()
    }
  >
    <div class="fields">
      <label>"Holder" <input value={edit @draft.holder}/></label>
      <label>"Permit number" <input value={edit @draft.number}/></label>
      <label>
        "Time to export"
        <span class="input">
          <input aria-label="Time to export" inputmode="numeric" value={edit @draft.months}/>
          "months"
        </span>
        <small>"Counted from each lot's arrival."</small>
      </label>
      <label>
        "Permit ends"
        <input type="date" aria-label="Permit ends" value={edit @draft.ends}/>
        <small>"If it does, no lot's time runs past it."</small>
      </label>
      <label>
        "Scrap allowance"
        <span class="input">
          <input
            aria-label="Scrap allowance"
            inputmode="numeric"
            value={edit @draft.scrap_allowance}
          />
          "%"
        </span>
        <small>"This much of a lot may be scrapped free."</small>
      </label>
      <label>
        "Currency"
        <input aria-label="Currency" autocapitalize="characters" value={edit @draft.currency}/>
        <small>"Changing it converts nothing."</small>
      </label>
      <label>
        "Recent pace"
        <span class="input">
          <input aria-label="Recent pace" inputmode="numeric" value={edit @draft.pace_days}/>"days"
        </span>
        <small>"Exports are averaged over this long."</small>
      </label>
    </div>
    <footer><button class="primary">"Save the terms"</button></footer>
  </form>
}
