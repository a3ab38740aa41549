// What the page's forms have in common.
import calls { Edit }
import editing { Draft }
import form_state
import icons { Icon }
import router
import widgets/dialog
import ../desk
import ../rules/units { MaterialId, Quantity }

// What was typed in a form that either adds a record or edits one.
pub fn filled_in<T: Copy + Owned>(edited: Edit<T?>) -> T {
  form_state.typed(edited) else fail calls.invalid("Fill in the form first.")
}

pub fn without_zeros(number: Str) -> Str {
  if number.has('.') { number.trim_end_chars("0").trim_suffix(".") } else { number }
}

// A draft writes out all of a quantity's decimals, as in 1000.0000. Only what's shown is changed
// here, or the form would take it for an edit that clashes with another tab's.
pub fn hide_zeros(edit quantity: Draft<Quantity>) {
  full = "{quantity.text()}"
  editing.enter(edit quantity, full, shown: without_zeros(full))
}

// The material that a pair of fields has an amount of, if both are filled in.
pub fn held(material: Draft<MaterialId>, amount: Str) -> List<MaterialId> {
  if material.value() is some(id) and not amount.is_blank() { [id] } else { [] }
}

// Asks before a link, Back or a reload would drop what's been typed in the form with this id.
pub view KeepTyping(form_id: Str) {
  task ask {
    run while form_state.is_dirty(form_id)

    await router.ask_before_leaving("Leave without saving what you've typed?")
  }
}

// A click outside leaves it open, so that a slip of the mouse doesn't lose a half-filled form.
pub view FormDialog(title: Str, on.close, children: view()) {
  <dialog.AlertDialog class="form-dialog" role="dialog" aria-label={title} on.close={on.close()}>
    <h2>{title}</h2>
    children()
  </dialog.AlertDialog>
}

// A field's message is put after its label, so the two are wrapped to share one cell of the grid.
pub view Field(
  label: Str,
  unit: Str? = none,
  hint: Str = "",
  is_wide: Bool = false,
  children: view(),
) {
  <div class="field" class.whole-row={is_wide}>
    <label>
      {label}
      if unit is some(shown) {
        <span class="input">children()<span aria-hidden="true">{shown}</span></span>
      } else {
        children()
      }
    </label>
    if not hint.is_empty() { <small class="muted">{hint}</small> }
  </div>
}

pub view FormButtons(accept: Str, on.cancel) {
  <footer>
    <button type="button" on.click={on.cancel()}>"Cancel"</button>
    <button class="primary">{accept}</button>
  </footer>
}

pub view MaterialOptions() {
  <option value="">"Choose…"</option>
  for id, material in desk.book.materials key id {
    <option value="{Int(id)}">{material.name}</option>
  }
}

pub view RowButtons(name: Str, on.edit, on.remove) {
  <span class="row-buttons">
    <button class="ghost icon small" aria-label="Edit {name}" data-tip="Edit" on.click={on.edit()}>
      <Icon name={icons.pencil}/>
    </button>
    <button
      class="ghost icon small"
      aria-label="Remove {name}"
      data-tip="Remove"
      on.click={on.remove()}
    >
      <Icon name={icons.trash_2}/>
    </button>
  </span>
}
