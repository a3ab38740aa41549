// Stops a form from saving an amount unseen in another unit than the one it was entered for.
import ../desk
import ../rules/units { MaterialId }

// The press that tells the clerk is `stopped`, and the one that follows it is `confirmed`. A form
// that edits a record also asks about other tabs' changes to it, and a conversion is one of those.
// It does so at the stopped press, and not again at the confirmed one, which saves what's shown.
pub type Press = usual | stopped | confirmed

// `held` has the materials of which the form has an amount, whether typed or filled in.
pub helper unit_watch(held: List<MaterialId>) {
  // A material stays here if its amount is taken off the form, since that may be brought back.
  var last_units = Map<MaterialId, Text>()

  // A unit that has changed back counts too, since an amount may have been typed in between.
  var untold = Set<MaterialId>()

  // What `desk.outside_changes` was when a press was last stopped.
  var told_at: Int? = none
  pub var warnings: List<Text> = []

  task follow_the_units {
    restart on held, desk.book.materials

    note_units()
  }

  fn note_units() {
    for id, material in desk.book.materials {
      if not held.has(id) and not @last_units.has(id) { continue }
      if @last_units.put(id, material.unit) is some(last) and last != material.unit {
        @untold.add(id)
      }
    }
  }

  // A form calls this first at each press, and saves nothing if it's stopped.
  pub fn press() -> Press {
    desk.catch_up()
    note_units()
    @warnings = []
    for id, material in desk.book.materials {
      if not held.has(id) or not @untold.swap_remove(id) { continue }
      @warnings.push("{material.name}'s unit has changed, and is now {material.unit}.")
    }

    if @warnings.is_empty() {
      return if @told_at == desk.outside_changes { :confirmed } else { :usual }
    }

    @told_at = desk.outside_changes
    Window.scroll_into_view("unit-warning")
    :stopped
  }
}

pub view UnitWarning(watch: unit_watch) {
  if watch.warnings.is_empty() { return }

  <p id="unit-warning" class="alert warning" role="alert">
    "{watch.warnings.join(" ")} Nothing was saved. Check the numbers, and then press again."
  </p>
}
