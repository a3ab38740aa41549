// Rule 12: stops a form from saving an amount unseen in another unit than it was entered for.
//
// A form that holds an amount has a `unit_watch` and shows its `UnitWarning`. Copy ArrivalForm's
// `on.submit`, which saves only what `start_press` or `finish_press` gives it. A form that never
// edits a saved record may just ask `stops_press`.
import calls { Edit }
import ../desk
import ../desk/saving
import ../rules/units { MaterialId }
import ./form_parts { filled_in }

// `held` has the materials of which the form has an amount, whether typed or filled in.
pub helper unit_watch(held: List<MaterialId>) {
  // A material stays here if its amount is taken off the form, since that may be brought back.
  var last_units = Map<MaterialId, Text>()

  // A unit that has changed back counts too, since an amount may have been typed in between.
  var untold = Set<MaterialId>()

  // What `saving.outside_changes` was when a press was last stopped.
  var told_at: Int? = none
  pub var warnings: List<Text> = []

  // Whether the press that has been started is stopped.
  var is_stopped: Bool? = none

  task follow_the_units {
    restart on held, desk.book.materials

    note_units()
  }

  fn note_units() {
    for id, material in desk.book.materials {
      if not held.has(id) and not @last_units.has(id) { continue }
      if @last_units.put(id, material.unit) is some(last) and last != material.unit {
        @untold.add(id)
      }
    }
  }

  // Reading a form ends the press if another tab has changed its record, as a conversion does. So a
  // stopped press still reads the form, and the clerk is told everything at once. The next press
  // doesn't read it, since that could end it too, for the same change.
  //
  // For that next press, this gives what the form shows. If it gives none, call `finish_press`.
  pub fn start_press<T: Copy + Owned>(shown: T?) -> T? {
    @is_stopped = stops_press()
    if @is_stopped == false and @told_at == saving.outside_changes { shown } else { none }
  }

  // Gives what was typed, or none if the press is stopped. `form` can't be passed to a generic
  // function, so each form calls this from one of its own.
  pub fn finish_press<T: Copy + Owned>(edited: Edit<T?>) -> T? {
    was_stopped = @is_stopped.take() else panic("a press begins with start_press")
    typed = filled_in(edited)
    if was_stopped { none } else { typed }
  }

  // Whether a held amount's unit has changed since the clerk was last told. Asking counts as
  // telling, so ask once for each press.
  pub fn stops_press() -> Bool {
    saving.catch_up()
    note_units()
    @warnings = []
    for id, material in desk.book.materials {
      if not held.has(id) or not @untold.swap_remove(id) { continue }
      @warnings.push("{material.name}'s unit has changed, and is now {material.unit}.")
    }

    if @warnings.is_empty() { return false }
    @told_at = saving.outside_changes
    Window.scroll_into_view("unit-warning")
    true
  }
}

pub view UnitWarning(watch: unit_watch) {
  if watch.warnings.is_empty() { return }

  <p id="unit-warning" class="alert warning" role="alert">
    "{watch.warnings.join(" ")} Nothing was saved. Check the numbers, and then press again."
  </p>
}
