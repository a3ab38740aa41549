// The form that logs an arrival, or corrects one.
import calls { Edit }
import editing { Draft }
import locale
import ../desk
import ../desk/calendar
import ../desk/changes
import ../words
import ../rules/duty { duty_on }
import ../rules/entries { Arrival }
import ../rules/preview { waiting_with }
import ../rules/units { Day, LotId }
import ./corrections_warning { CorrectionsWarning }
import ./form_parts { Field, FormButtons, KeepTyping, MaterialOptions, held, hide_zeros }
import ./unit_watch { UnitWarning, unit_watch }

pub view ArrivalForm(id: LotId?, on.close) {
  live saved = if id is some(known) { desk.book.arrivals.get(known) } else { none }
  var draft = Draft.of(@saved).preset((edit new) => {
    if @saved is none and Day.of(calendar.today) is some(today) { new.date.set(today) }
    hide_zeros(edit new.quantity)
  })

  live material = if @draft.material.value() is some(chosen) {
    desk.book.materials.get(chosen)
  } else {
    none
  }

  live units = unit_watch(held(@draft.material, @draft.quantity.text()))

  fn finish_press(edited: Edit<Arrival?>) -> Arrival? { @units.finish_press(edited) }

  fn save(arrival: Arrival) {
    (lot, today) = (id, calendar.today)
    changes.submit(book => book.save_arrival(lot, arrival, today))
    on.close()
  }

  <form
    id="arrival"
    edits={edit @draft}
    key="arrival"
    on.submit={
      to_save = @units.start_press(@draft.value()) else finish_press(form)
      if to_save is some(arrival) { save(arrival) }
    }
  >
    <KeepTyping form_id="arrival"/>
    <div class="fields">
      <Field label="Declaration number">
        <input autofocus autocomplete="off" value={edit @draft.reference}/>
      </Field>
      <Field label="Arrived on"><input type="date" value={edit @draft.date}/></Field>
      <Field label="Material">
        <select
          value={edit @draft.material}
          on.change={if @material is some(chosen) { @draft.duty_rate.set(chosen.duty_rate) }}
        >
          <MaterialOptions/>
        </select>
      </Field>
      <Field label="Quantity" unit={@material?.unit else ""}>
        <input inputmode="decimal" value={edit @draft.quantity}/>
      </Field>
      <Field label="Customs value" unit={desk.book.permit.currency}>
        <input inputmode="decimal" value={edit @draft.value}/>
      </Field>
      <Field label="Duty rate" unit="%">
        <input inputmode="decimal" value={edit @draft.duty_rate}/>
      </Field>
      <Field
        label="Special deadline"
        hint="Only if customs has set one for this lot, as with an extension."
        is_wide={true}
      >
        <input type="date" value={edit @draft.own_deadline}/>
      </Field>
    </div>
    <dl class="preview">
      if @draft.date.value() is some(date) {
        <div>
          <dt>"Must be exported by"</dt>
          <dd>{locale.date(@draft.own_deadline.value() else desk.book.permit.deadline(date))}</dd>
        </div>
      }
      if @draft.value.value() is some(customs_value) and @draft.duty_rate.value() is some(rate) {
        <div><dt>"Duty suspended"</dt><dd>{words.money(duty_on(customs_value, rate))}</dd></div>
      }
    </dl>
    if not desk.book.returns.is_empty() and unnamed(copy @draft) is some(arrival) {
      <ArrivalWarning id={id} arrival={arrival}/>
    }
    <UnitWarning watch={@units}/>
    <FormButtons
      accept={if id is none { "Log arrival" } else { "Save changes" }}
      on.cancel={on.close()}
    />
  </form>
}

// The reference makes no difference to the corrections, so the warning doesn't wait for it.
fn unnamed(take draft: Draft<Arrival?>) -> Arrival? {
  draft.reference.set("(preview)")
  draft.value()
}

view ArrivalWarning(id: LotId?, arrival: Arrival) {
  live outcome = waiting_with(desk.book, id, arrival, calendar.today)

  if @outcome is some(waiting) { <CorrectionsWarning waiting={waiting}/> }
}
