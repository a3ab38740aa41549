// The dialog in which entries are logged and corrected, which any screen can open.
import icons { Icon }
import ../desk
import ../rules/entries { Contents, Loose }
import ../rules/journal { EntryId, Kind }
import ../rules/units { LotId, Quantity }
import ./arrival_form { ArrivalForm }
import ./form_parts { FormDialog }
import ./outflow_form { OutflowForm }

data Opened { kind: Kind, id: EntryId? = none, contents: Contents? = none }

var opened: Opened? = none

pub fn add_entry(kind: Kind) { @opened = Opened { kind } }
pub fn edit_entry(kind: Kind, id: EntryId) { @opened = Opened { kind, id } }

pub fn sell_rest(id: LotId) {
  lot = desk.ledger.lots.first_where(it => it.id == id) else return
  quantity = Quantity.of(lot.remaining) else return
  rest = Loose { material: lot.arrival.material, quantity, lot: id }
  @opened = Opened { kind: :sold, contents: :loose(rest) }
}

fn close() { @opened = none }

pub view EntryDialog() {
  Opened { kind, id, contents } = @opened else return

  <FormDialog title="{if id is none { "New" } else { "Edit this" }} {kind.noun}" on.close={close()}>
    if desk.book.materials.is_empty() {
      <p>"There's nothing to log until the permit has a material."</p>
      <footer>
        <a class="button primary" href="/recipes" on.click={close()}>"Add materials"</a>
      </footer>
    } else if kind.fate is some(fate) {
      <OutflowForm
        fate={fate}
        suggested={contents}
        id={if id is some(:outflow(outflow)) { outflow } else { none }}
        on.close={close()}
      />
    } else {
      <ArrivalForm id={if id is some(:arrival(lot)) { lot } else { none }} on.close={close()}/>
    }
  </FormDialog>
}

pub view AddButtons() {
  <div class="row add-buttons">
    <button on.click={add_entry(:arrival)}><Icon name={icons.package_plus}/>"Arrival"</button>
    <button on.click={add_entry(:scrapped)}><Icon name={icons.recycle}/>"Scrap"</button>
    <button on.click={add_entry(:sold)}><Icon name={icons.store}/>"Local sale"</button>
    <button class="primary" on.click={add_entry(:exported)}>
      <Icon name={icons.ship}/>"Export"
    </button>
  </div>
}
