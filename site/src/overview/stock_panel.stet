// The chart of each material's stock, with a tab for each.
import widgets/tabs
import ../desk
import ../desk/calendar
import ../rules/forecast { Outlook, Status }
import ../rules/pace { Percent }
import ../rules/recipes { Material }
import ../rules/runway { Runway, runway }
import ../rules/units { MaterialId }
import ./chart { Chart }

pub view StockPanel(outlooks: List<Outlook>, percent: Percent) {
  var chosen: MaterialId? = none

  live stocked =
    desk.book.materials.keys().filter(id => outlooks.any(it => it.lot.arrival.material == id))
  live material = if @chosen is some(id) and @stocked.has(id) { some(id) } else { @stocked.first() }

  id = @material else return
  shown = desk.book.materials.get(id) else return
  own = outlooks.filter(it => it.lot.arrival.material == id)

  <section class="wide stock">
    <h2>"Stock, lot by lot"</h2>
    <tabs.Tabs
      id="stock"
      aria-label="Material"
      items={@stocked}
      selected={id}
      on.select={@chosen = value}
    >
      view label(tab) {
        if trouble(outlooks, tab) is some(status) {
          <span class="swatch part-{status.name}"></span>
        }
        "{desk.book.materials.get(tab)?.name else ""}"
      }
    </tabs.Tabs>
    <tabs.Panel id="stock">
      <Stock
        material={shown}
        runway={runway(own, desk.pace.rate(desk.book, id, percent), calendar.today)}
      />
    </tabs.Panel>
  </section>
}

view Stock(material: Material, runway: Runway) {
  if runway.peak == 0 {
    <p class="empty">"There's no stock of {material.name} in the chart's period."</p>
  } else {
    <Chart runway={runway} label="{material.name} in stock over time, in {material.unit}"/>
    <ul class="legend">
      <li><span class="swatch part-held"></span>"In stock, {material.unit}"</li>
      <li><span class="swatch part-on_track"></span>"Forecast"</li>
      <li><span class="swatch part-at_risk"></span>"Will overstay"</li>
      <li><span class="swatch part-overdue"></span>"Overdue"</li>
      <li><span class="swatch ring"></span>"A lot's deadline"</li>
    </ul>
  }
}

// The worst that any of a material's lots is in, unless they're all fine.
fn trouble(outlooks: [Outlook], material: MaterialId) -> Status? {
  [Status.overdue, :at_risk].first_where(status => {
    outlooks.any(it => it.lot.arrival.material == material and it.status == status)
  })
}
