// The form that logs an export, scrap or a local sale, or corrects one.
import editing { Draft }
import locale
import ../desk
import ../words
import ../rules/entries { Contents, Fate, Goods, Loose, Outflow }
import ../rules/journal { kind_of }
import ../rules/units { Day, MaterialId, OutflowId, ProductId }
import ./draw_preview { DrawPreview }
import ./form_parts { FormButtons, MaterialOptions, submit }

// A new entry is for today.
fn suggest(edit new: Draft<Outflow?>, fate: Fate, contents: Contents?) {
  new.fate.set(fate)
  if Day.of(desk.today) is some(today) { new.date.set(today) }
  if contents is some(given) { return new.contents.set(given) }

  // Code can only choose a case by giving it a whole value, so that's given and then cleared.
  if fate == :exported and not desk.book.products.is_empty() {
    new.contents.set(:goods(Goods { product: ProductId(0), count: 1 }))
    new.contents.goods = Draft<Goods>.blank()
  } else {
    new.contents.set(:loose(Loose { material: MaterialId(0), quantity: 1 }))
    new.contents.loose = Draft<Loose>.blank()
  }
}

pub view OutflowForm(fate: Fate, id: OutflowId?, suggested: Contents?, on.close) {
  live saved = if id is some(known) { desk.book.outflows.get(known) } else { none }
  var draft =
    Draft.of(@saved).preset((edit new) => if @saved is none { suggest(edit new, fate, suggested) })

  fn save(outflow: Outflow) {
    (known, today) = (id, desk.today)
    submit(book => book.save_outflow(known, outflow, today))
    on.close()
  }

  <form edits={edit @draft} key="outflow" on.submit={save(form)}>
    <div class="fields">
      <label>"Reference" <input autofocus autocomplete="off" value={edit @draft.reference}/></label>
      <label>"Date" <input type="date" value={edit @draft.date}/></label>
      <label>
        "Contents"
        <select value={edit @draft.contents}>
          <option value="goods">"Finished goods"</option>
          <option value="loose">"Unused material"</option>
        </select>
      </label>
      if @draft.contents.goods.is_on() {
        <GoodsFields goods={edit @draft.contents.goods}/>
      } else {
        <LooseFields loose={edit @draft.contents.loose}/>
      }
    </div>
    if @draft.date.value() is some(date) and @draft.contents.value() is some(contents) {
      <DrawPreview id={id} outflow={Outflow { reference: "(preview)", date, fate, contents }}/>
    }
    <FormButtons
      accept={if id is none { "Log {kind_of(fate).noun}" } else { "Save changes" }}
      on.cancel={on.close()}
    />
  </form>
}

view GoodsFields(edit goods: Draft<Goods>) {
  <label>
    "Product"
    <select value={edit @goods.product}>
      <option value="">"Choose…"</option>
      for id, product in desk.book.products key id {
        <option value="{Int(id)}">{product.name}</option>
      }
    </select>
  </label>
  <label>"Pieces" <input inputmode="numeric" value={edit @goods.count}/></label>
  <label>
    "Made on"
    <input type="date" aria-label="Made on" value={edit @goods.made_on}/>
    <small>"If it's blank, the date above is used."</small>
  </label>
}

view LooseFields(edit loose: Draft<Loose>) {
  live material = @loose.material.value()
  live unit = if @material is some(id) { desk.book.materials.get(id)?.unit else "" } else { "" }
  live lots = desk.ledger.lots.filter(lot => {
    some(lot.arrival.material) == @material
      and (lot.remaining > 0 or @loose.lot.text() == "{Int(lot.id)}")
  })

  <label>
    "Material"
    <select value={edit @loose.material} on.change={@loose.lot.set(none)}>
      <MaterialOptions/>
    </select>
  </label>
  <label>
    "Quantity"
    <span class="input">
      <input aria-label="Quantity" inputmode="decimal" value={edit @loose.quantity}/>{@unit}
    </span>
  </label>
  <label>
    "From lot"
    <select value={edit @loose.lot}>
      <option value="">"Earliest deadline first"</option>
      for lot in @lots key lot.id {
        <option value="{Int(lot.id)}">
          "{lot.arrival.reference}, due {locale.date(lot.deadline)}"
        </option>
      }
    </select>
  </label>
}
