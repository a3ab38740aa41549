// The form that logs an export, scrap or a local sale, or corrects one.
import calls { Edit }
import editing { Draft }
import locale
import ../desk
import ../desk/calendar
import ../desk/changes
import ../words
import ../rules/entries { Contents, Fate, Goods, Loose, Outflow }
import ../rules/journal { kind_of }
import ../rules/lots { Lot }
import ../rules/units { Day, MaterialId, OutflowId, ProductId }
import ./draw_preview { DrawPreview }
import ./form_parts { Field, FormButtons, KeepTyping, MaterialOptions, held, hide_zeros }
import ./unit_watch { UnitWarning, unit_watch }

// A new entry is for today.
fn suggest(edit new: Draft<Outflow?>, fate: Fate, contents: Contents?) {
  new.fate.set(fate)
  if Day.of(calendar.today) is some(today) { new.date.set(today) }
  if contents is some(given) { return new.contents.set(given) }

  // Code can only choose a case by giving it a whole value, so that's given and then cleared.
  if fate == :exported and not desk.book.products.is_empty() {
    new.contents.set(:goods(Goods { product: ProductId(0), count: 1 }))
    new.contents.goods = Draft<Goods>.blank()
  } else {
    new.contents.set(:loose(Loose { material: MaterialId(0), quantity: 1 }))
    new.contents.loose = Draft<Loose>.blank()
  }
}

fn held_in(loose: Draft<Loose>) -> List<MaterialId> {
  if loose.is_on() { held(loose.material, loose.quantity.text()) } else { [] }
}

pub view OutflowForm(fate: Fate, id: OutflowId?, suggested: Contents?, on.close) {
  live saved = if id is some(known) { desk.book.outflows.get(known) } else { none }
  var draft = Draft.of(@saved).preset((edit new) => {
    if @saved is none { suggest(edit new, fate, suggested) }
    hide_zeros(edit new.contents.loose.quantity)
  })

  live units = unit_watch(held_in(@draft.contents.loose))

  fn finish_press(edited: Edit<Outflow?>) -> Outflow? { @units.finish_press(edited) }

  fn save(outflow: Outflow) {
    (known, today) = (id, calendar.today)
    changes.submit(book => book.save_outflow(known, outflow, today))
    on.close()
  }

  <form
    id="outflow"
    edits={edit @draft}
    key="outflow"
    on.submit={
      to_save = @units.start_press(@draft.value()) else finish_press(form)
      if to_save is some(outflow) { save(outflow) }
    }
  >
    <KeepTyping form_id="outflow"/>
    <div class="fields">
      <Field label="Reference">
        <input autofocus autocomplete="off" value={edit @draft.reference}/>
      </Field>
      <Field label="Date"><input type="date" value={edit @draft.date}/></Field>
      <Field label="Contents">
        <select value={edit @draft.contents}>
          <option value="goods">"Finished goods"</option>
          <option value="loose">"Unused material"</option>
        </select>
      </Field>
      if @draft.contents.goods.is_on() {
        <GoodsFields goods={edit @draft.contents.goods}/>
      } else {
        <LooseFields loose={edit @draft.contents.loose}/>
      }
    </div>
    if @draft.date.value() is some(date) and @draft.contents.value() is some(contents) {
      <DrawPreview id={id} outflow={Outflow { reference: "(preview)", date, fate, contents }}/>
    }
    <UnitWarning watch={@units}/>
    <FormButtons
      accept={if id is none { "Log {kind_of(fate).noun}" } else { "Save changes" }}
      on.cancel={on.close()}
    />
  </form>
}

view GoodsFields(edit goods: Draft<Goods>) {
  <Field label="Product">
    <select value={edit @goods.product}>
      <option value="">"Choose…"</option>
      for id, product in desk.book.products key id {
        <option value="{Int(id)}">{product.name}</option>
      }
    </select>
  </Field>
  <Field label="Pieces"><input inputmode="numeric" value={edit @goods.count}/></Field>
  <Field
    label="Made on"
    hint="Goods made first draw first, after any entries that name a lot. If it's blank, the date above is used."
  >
    <input type="date" value={edit @goods.made_on}/>
  </Field>
}

view LooseFields(edit loose: Draft<Loose>) {
  live material = @loose.material.value()
  live unit = if @material is some(id) { desk.book.materials.get(id)?.unit else "" } else { "" }
  live lots = desk.ledger.lots.filter(lot => some(lot.arrival.material) == @material)

  // An entry that names a lot goes ahead of those that don't, so a closed lot may have stock for
  // it.
  live closed = @lots.filter(lot => lot.remaining == 0)

  <Field label="Material">
    <select value={edit @loose.material} on.change={@loose.lot.set(none)}>
      <MaterialOptions/>
    </select>
  </Field>
  <Field label="Quantity" unit={@unit}>
    <input inputmode="decimal" value={edit @loose.quantity}/>
  </Field>
  <Field label="From lot" hint="Entries that name a lot draw first, and on that lot alone.">
    <select value={edit @loose.lot}>
      <option value="">"Earliest deadline first"</option>
      <LotOptions lots={@lots.filter(lot => lot.remaining > 0)}/>
      if not @closed.is_empty() {
        <optgroup label="Closed lots"><LotOptions lots={@closed}/></optgroup>
      }
    </select>
  </Field>
}

view LotOptions(lots: List<Lot>) {
  for lot in lots key lot.id {
    <option value="{Int(lot.id)}">
      "{lot.arrival.reference}, due {locale.date(lot.deadline)}"
    </option>
  }
}
