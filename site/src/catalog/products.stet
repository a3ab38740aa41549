// A card for each product, with its recipe and the ones that it had before.
import icons { Icon }
import locale
import time
import ../desk
import ../desk/changes
import ../words
import ../forms/form_parts { RowButtons }
import ../rules/recipes { Product, Recipe }
import ../rules/units { ProductId }
import ./product_dialogs { ChangeDialog, ProductDialog }

type Task = adding | editing(ProductId) | changing(ProductId)

pub view Products() {
  var task: Task? = none

  <section>
    <header>
      <h2>"Products"</h2>
      <button disabled={desk.book.materials.is_empty()} on.click={@task = :adding}>
        <Icon name={icons.plus}/>"Add a product"
      </button>
    </header>
    if desk.book.products.is_empty() {
      <p class="empty">"Once the materials are in, add each product that's exported."</p>
    }
    <div class="products">
      for id, product in desk.book.products key id {
        <ProductCard id={id} product={product} on.begin={@task = value}/>
      }
    </div>
  </section>
  match @task {
    some(:adding) => <ProductDialog id={none} on.close={@task = none}/>
    some(:editing(id)) => <ProductDialog id={id} on.close={@task = none}/>
    some(:changing(id)) => <ChangeDialog id={id} on.close={@task = none}/>
    none => {}
  }
}

fn remove(id: ProductId, name: Str) {
  changes.submit_or_explain("Removed {name}.", book => book.remove_product(id))
}

fn withdraw(id: ProductId, changed_on: time.Date) {
  done = "Withdrew the change of {locale.date(changed_on)}."
  changes.submit_or_explain(done, book => book.withdraw_change(id, changed_on))
}

view ProductCard(id: ProductId, product: Product, on.begin: Task) {
  <article class="card product">
    <header>
      <hgroup>
        <h3>{product.name}</h3>
        <p>
          "{locale.number(desk.pace.pieces.get(id) else 0)} exported in the last {words.days(desk.pace.days)}"
        </p>
      </hgroup>
      <RowButtons
        name={product.name}
        on.edit={on.begin(:editing(id))}
        on.remove={remove(id, product.name)}
      />
    </header>
    for i, change in reverse product.changes key change.changed_on {
      date = locale.date(change.changed_on)
      <div class="version" class.is-past={i < product.changes.size - 1}>
        <h4>
          <span>"Made after {date}"</span>
          <button
            class="link"
            aria-label="Withdraw the change of {date} to {product.name}"
            on.click={withdraw(id, change.changed_on)}
          >
            "Withdraw"
          </button>
        </h4>
        <Ingredients recipe={change.recipe}/>
      </div>
    }
    <div class="version" class.is-past={not product.changes.is_empty()}>
      <h4>
        <span>
          if product.changes.first() is some(first) {
            "Made up to {locale.date(first.changed_on)}"
          } else {
            "In one piece"
          }
        </span>
      </h4>
      <Ingredients recipe={product.original}/>
    </div>
    <button
      class="small"
      aria-label="Change the recipe for {product.name}"
      on.click={on.begin(:changing(id))}
    >
      "Change the recipe"
    </button>
  </article>
}

view Ingredients(recipe: Recipe) {
  <ul>
    for material, per_piece in recipe key material {
      <li>
        <span>{desk.book.materials[material].name}</span>" "
        <b>{words.quantity(per_piece, material)}</b>
      </li>
    }
    if recipe.is_empty() { <li>"No imported materials"</li> }
  </ul>
}
