// The dialogs that add a product, edit one, and record a change to its recipe.
import calls { Edit }
import editing { Draft }
import locale
import time
import ../desk
import ../desk/calendar
import ../desk/changes
import ../forms/form_parts { Field, FormButtons, FormDialog, KeepTyping }
import ../forms/unit_watch { UnitWarning, unit_watch }
import ../rules/recipes { Change, Recipe }
import ../rules/units { Day, Name, ProductId }
import ./differences { Differences, typed_differences }
import ./recipe_lines {
  Line, RecipeLines, fill_lines, held_in, hide_line_zeros, lines_of, recipe_of,
}

data TypedProduct { name: Name, lines: List<Line> }

pub view ProductDialog(id: ProductId?, on.close) {
  live product = if id is some(known) { desk.book.products.get(known) } else { none }
  live is_settled = id is some(known) and desk.book.has_history(known)

  // A settled recipe isn't on the form, so what another tab does to it mustn't stop a press.
  var began_settled = @is_settled
  live saved = @product.map(it => TypedProduct {
    name: it.name,
    lines: if @began_settled and @is_settled { [] } else { lines_of(it.original) },
  })

  var draft = Draft.of(@saved).preset((edit new) => {
    if @saved is none { new.lines.add().id.set(0) }
    hide_line_zeros(edit new.lines)
  })

  live units = unit_watch(if @is_settled { [] } else { held_in(@draft.lines) })

  fn finish_press(edited: Edit<TypedProduct?>) -> TypedProduct? { @units.finish_press(edited) }

  fn save(typed: TypedProduct, is_rename: Bool) {
    (known, recipe) = (id, recipe_of(typed.lines))
    if known is some(renamed) and is_rename {
      changes.submit(book => book.rename_product(renamed, typed.name))
    } else {
      changes.submit(book => book.save_product(known, typed.name, recipe))
    }

    on.close()
  }

  <FormDialog
    title={if id is none { "New product" } else { "Edit this product" }}
    on.close={on.close()}
  >
    <form
      id="product"
      edits={edit @draft}
      key="product"
      on.submit={
        // The press may take in another tab's save, so this goes by what the form was showing.
        is_rename = @is_settled
        to_save = @units.start_press(@draft.value()) else finish_press(form)
        if to_save is some(typed) { save(typed, is_rename) }
      }
    >
      <KeepTyping form_id="product"/>
      <Field label="Name"><input autofocus autocomplete="off" value={edit @draft.name}/></Field>
      if @is_settled {
        <p class="muted">
          "This product has a history, so its recipe can only be changed from a date. To mend a mistake in it, date the change before the first goods were made."
        </p>
      } else {
        if id is not none {
          <p class="alert warning">
            "Editing these lines corrects a mistake, and also applies to goods already made. A real change belongs under \"Change the recipe\"."
          </p>
        }
        <RecipeLines lines={edit @draft.lines}/>
      }
      <UnitWarning watch={@units}/>
      <FormButtons accept="Save product" on.cancel={on.close()}/>
    </form>
  </FormDialog>
}

data TypedChange { date: Day, lines: List<Line> }

fn recipe_after(id: ProductId, date: time.Date) -> Recipe? {
  desk.book.products.get(id).map(product => product.recipe_after(date))
}

pub view ChangeDialog(id: ProductId, on.close) {
  // The lines show this until they're touched. A preset can come back even after that, if the form
  // is as it began, so it reads this and not the book.
  var followed = recipe_after(id, calendar.today)
  var draft = Draft<TypedChange>.blank().preset((edit new) => {
    if Day.of(calendar.today) is some(today) { new.date.set(today) }
    if @followed is some(recipe) { fill_lines(edit new.lines, recipe) }
  })

  var is_dated = false
  var are_lines_touched = false

  // What the change would take the place of. It's none while the date is blank.
  live replaced = if @draft.date.value() is some(date) { recipe_after(id, date) } else { none }
  live differs =
    @replaced is some(recipe) and not typed_differences(recipe, @draft.lines).is_empty()

  task follow_the_date {
    run while not @are_lines_touched
    restart on @replaced, @is_dated

    recipe = @replaced else return
    @followed = recipe

    // Until a date is typed, the preset fills them in, which doesn't count as typing.
    if @is_dated { fill_lines(edit @draft.lines, recipe) }
  }

  live units = unit_watch(held_in(@draft.lines))

  fn save(typed: TypedChange) {
    (product, today) = (id, calendar.today)
    change = Change { changed_on: typed.date, recipe: recipe_of(typed.lines) }
    changes.submit(book => book.change_recipe(product, change, today))
    on.close()
  }

  <FormDialog
    title="Change the recipe for {desk.book.products.get(id)?.name else "this product"}"
    on.close={on.close()}
  >
    <form
      id="change"
      edits={edit @draft}
      key="change"
      on.submit={if not @units.stops_press() { save(form) }}
    >
      <KeepTyping form_id="change"/>
      <Field label="Changed on">
        <input type="date" value={edit @draft.date} on.input={@is_dated = true}/>
      </Field>
      <RecipeLines lines={edit @draft.lines} on.touch={@are_lines_touched = true}/>
      if @replaced is some(recipe) { <Differences recipe={recipe} lines={@draft.lines}/> }
      if @draft.date.value() is some(date) {
        <ChangeEffect id={id} date={date} differs={@differs}/>
      }
      <UnitWarning watch={@units}/>
      <FormButtons accept="Save the change" on.cancel={on.close()}/>
    </form>
  </FormDialog>
}

// All the goods in a change's period have one recipe now, so it `differs` for all of them or for
// none.
view ChangeEffect(id: ProductId, date: Day, differs: Bool) {
  product = desk.book.products.get(id) else return
  next = product.changes.first_where(change => change.changed_on > date)?.changed_on
  redrawn = desk.book.outflows.count((_, outflow) => {
    :goods(goods) = outflow.contents else return false
    made_on = goods.made_on else outflow.date
    differs and goods.product == id and date < made_on <= (next else made_on)
  })

  <dl class="preview">
    <div>
      <dt>"Applies to goods made"</dt>
      <dd>
        "after {locale.date(date)}" if next is some(last) { ", until {locale.date(last)}" }
      </dd>
    </div>
    <div class.is-short={redrawn > 0}>
      <dt>"Logged entries that it redraws"</dt><dd>"{redrawn}"</dd>
    </div>
    if product.changes.any(change => change.changed_on == date) {
      <div class="is-short"><dt>"Replaces"</dt><dd>"that day's change"</dd></div>
    }
  </dl>
}
