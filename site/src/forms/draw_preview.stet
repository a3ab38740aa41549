// Shows which lots an entry would draw on, and which entries it would move, while it's being typed.
import locale
import ../desk
import ../desk/calendar
import ../words
import ../rules/entries { Goods, Outflow }
import ../rules/preview { Redrawn, preview }
import ../rules/units { Day, OutflowId }
import ./corrections_warning { CorrectionsWarning }

const most_named = 5

pub view DrawPreview(id: OutflowId?, outflow: Outflow) {
  live outcome = preview(desk.book, desk.ledger, id, outflow, calendar.today)

  found = @outcome else return

  <dl class="preview">
    if outflow.contents is :goods(goods) and recipe_used(goods, outflow.date) is some(recipe) {
      <div><dt>"Recipe"</dt><dd>{recipe}</dd></div>
    }
    for it in found.matches key it.lot {
      arrival = desk.book.arrivals.get(it.lot) else continue
      <div>
        <dt>
          "From {arrival.reference}"
          if desk.book.deadline(arrival) < outflow.date { ", which is overdue" }
        </dt>
        <dd>{words.stock(it.amount, arrival.material)}</dd>
      </div>
    }
    for short in found.shortfalls key short.need.material {
      <div class="is-short">
        <dt>"No eligible lot for"</dt><dd>{words.stock(short.amount, short.need.material)}</dd>
      </div>
    }
    if not found.redrawn.is_empty() { <RedrawnEntries entries={found.redrawn}/> }
  </dl>
  <CorrectionsWarning waiting={found.waiting}/>
}

view RedrawnEntries(entries: [Redrawn]) {
  named = entries[..min(entries.size, most_named)]
  rest = entries[named.size..]
  rest_short = rest.count(it => it.is_left_short)

  <div>
    <dt>"Changes the draws of"</dt>
    <dd>
      <ul class="redrawn">
        for it in named {
          outflow = desk.book.outflows.get(it.id) else continue
          <li class.warning={it.is_left_short}>
            {outflow.reference} if it.is_left_short { ", left short" }
          </li>
        }
        if not rest.is_empty() {
          <li class.warning={rest_short > 0}>
            "and {locale.number(rest.size)} more"
            if rest_short > 0 { ", with {locale.number(rest_short)} left short" }
          </li>
        }
      </ul>
    </dd>
  </div>
}

// It's none for a product that has only ever had one recipe.
fn recipe_used(goods: Goods, left_on: Day) -> Text? {
  product = try desk.book.products.get(goods.product)
  first = try product.changes.first()
  match product.version_for(goods.made_on else left_on) {
    some(at) => "As changed on {locale.date(product.changes[at].changed_on)}"
    none => "As it was until {locale.date(first.changed_on)}"
  }
}
