// The dialog that converts a material to another unit.
import calls
import editing { Draft }
import locale
import ../desk
import ../desk/changes
import ../words
import ../forms/form_parts { Field, FormButtons, FormDialog, KeepTyping }
import ../forms/unit_watch { unit_watch }
import ../rules/ratio { Factor, Ratio }
import ../rules/refusal { Refusal }
import ../rules/units { MaterialId, Name }

data Typed { unit: Name, from: Factor, to: Factor }

pub view ConvertDialog(id: MaterialId, on.close) {
  var draft = Draft<Typed>.blank()

  live name = desk.book.materials.get(id)?.name else "this material"
  live unit = desk.book.materials.get(id)?.unit else ""
  live new_unit = @draft.unit.value() else ""
  live units = unit_watch([id])

  fn save(typed: Typed) {
    // This form holds a ratio and not an amount, so it has its own words for a stopped press.
    if @units.stops_press() { fail calls.invalid(Refusal.unit_altered.message) }
    (material, shown_unit) = (id, @unit)
    ratio = Ratio { from: typed.from, to: typed.to }
    changes.submit(book => book.convert_material(material, shown_unit, typed.unit, ratio))
    changes.announce("Converted {@name} to {typed.unit}.", kind: :success)
    on.close()
  }

  <FormDialog title="Convert {@name} to another unit" on.close={on.close()}>
    <form id="convert" edits={edit @draft} key="convert" on.submit={save(form)}>
      <KeepTyping form_id="convert"/>
      <div class="fields">
        <Field label="New unit" hint={hint()} is_wide={true}>
          <input autofocus autocomplete="off" value={edit @draft.unit}/>
        </Field>
        <Field label="This many" unit={@unit} hint="As in \"1,000 kg make 1 t\".">
          <input inputmode="numeric" autocomplete="off" value={edit @draft.from}/>
        </Field>
        <Field label="Make this many" unit={@new_unit}>
          <input inputmode="numeric" autocomplete="off" value={edit @draft.to}/>
        </Field>
      </div>
      <StockPreview id={id} unit={@unit} typed={@draft.value()}/>
      <FormButtons accept="Convert" on.cancel={on.close()}/>
    </form>
  </FormDialog>
}

view StockPreview(id: MaterialId, unit: Str, typed: Typed?) {
  live stock = desk.ledger.stock(id)

  <dl class="preview">
    <div><dt>"In stock now"</dt><dd>"{words.number(@stock)} {unit}"</dd></div>
    if typed is some(it) {
      converted = Ratio { from: it.from, to: it.to }.exactly(@stock)
      <div class.is-short={converted is none}>
        <dt>
          "If {locale.number(it.from)} {unit} {if it.from == 1 { "makes" } else { "make" }} {locale.number(it.to)} {it.unit}"
        </dt>
        <dd>
          if converted is some(amount) { "{words.number(amount)} {it.unit}" } else { "Not exact" }
        </dd>
      </div>
    }
  </dl>
}

fn hint() -> Text {
  returns = if desk.book.returns.is_empty() { "" } else { " Filed returns stay as they are." }
  "The whole log and every recipe follow.{returns}"
}
