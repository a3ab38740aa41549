// Shows which lots an entry would draw on, while it's being typed.
import locale
import ../desk
import ../words
import ../rules/entries { Goods, Outflow }
import ../rules/preview { preview }
import ../rules/units { Day, OutflowId }

pub view DrawPreview(id: OutflowId?, outflow: Outflow) {
  live outcome = preview(desk.book, desk.ledger, id, outflow, desk.today)

  found = @outcome else return

  <dl class="preview">
    if outflow.contents is :goods(goods) and recipe_used(goods, outflow.date) is some(recipe) {
      <div><dt>"Recipe"</dt><dd>{recipe}</dd></div>
    }
    for it in found.matches key it.lot {
      arrival = desk.book.arrivals.get(it.lot) else continue
      <div>
        <dt>
          "From {arrival.reference}"
          if desk.book.deadline(arrival) < outflow.date { ", which is overdue" }
        </dt>
        <dd>{words.stock(it.amount, arrival.material)}</dd>
      </div>
    }
    for short in found.shortfalls key short.need.material {
      <div class="is-short">
        <dt>"No eligible lot for"</dt><dd>{words.stock(short.amount, short.need.material)}</dd>
      </div>
    }
    if found.displaced.size > 0 {
      <div class="is-short">
        <dt>"Takes material from"</dt>
        <dd>{found.displaced.size.with_noun("later entry", "later entries")}</dd>
      </div>
    }
  </dl>
}

// It's none for a product that has only ever had one recipe.
fn recipe_used(goods: Goods, left_on: Day) -> Text? {
  product = try desk.book.products.get(goods.product)
  first = try product.changes.first()
  match product.version_for(goods.made_on else left_on) {
    some(at) => "As changed on {locale.date(product.changes[at].changed_on)}"
    none => "As it was until {locale.date(first.changed_on)}"
  }
}
