// What the overview shows until a book has its first lot.
import icons { Icon }
import ../desk
import ../forms/entry_dialog { add_entry }
import ../rules/permit { Permit }

pub view FirstSteps() {
  <ol class="steps">
    <Step title="Enter the permit's terms" is_done={desk.book.permit != Permit {}}>
      <p>"Say how long materials may stay, and how much scrap is allowed."</p>
      <a class="button" href="/permit">"Enter the terms"</a>
    </Step>
    <Step title="List materials and products" is_done={not desk.book.products.is_empty()}>
      <p>"A product's recipe says how much imported material leaves in each piece."</p>
      <a class="button" href="/recipes">"Enter the recipes"</a>
    </Step>
    <Step title="Log the first arrival" is_done={false}>
      <p>"Each arrival is a lot with a deadline, which exports then draw down."</p>
      <button on.click={add_entry(:arrival)}>"Log an arrival"</button>
    </Step>
  </ol>
}

view Step(title: Str, is_done: Bool, children: view()) {
  <li class="card" class.is-done={is_done}>
    <h2>
      {title} if is_done {
        <span class="badge success"><Icon name={icons.check}/>"Done"</span>
      }
    </h2>
    children()
  </li>
}
