// The materials that the permit covers.
import calls { Edit }
import editing { Draft }
import fields
import icons { Icon }
import extra/data_table
import ../desk
import ../desk/changes
import ../words
import ../forms/form_parts { Field, FormButtons, FormDialog, KeepTyping, RowButtons, filled_in }
import ../rules/recipes { Material }
import ../rules/units { Amount, DutyRate, MaterialId }
import ./convert_dialog { ConvertDialog }

data Row { id: Int, name: Text, duty_rate: DutyRate, stock: Amount, monthly: Amount }
Row is fields.Fields

fn row_of(id: MaterialId, material: Material) -> Row {
  Row {
    id: Int(id),
    name: material.name,
    duty_rate: material.duty_rate,
    stock: desk.ledger.stock(id),
    monthly: desk.pace.rate(desk.book, id, 100).reach(30),
  }
}

type Task = adding | editing(MaterialId) | converting(MaterialId)

pub view Materials() {
  var task: Task? = none

  live rows = desk.book.materials.map(row_of)
  live columns = [
    data_table.column("name", "Material"),
    data_table.column("duty_rate", "Duty rate"),
    data_table.column("stock", "In stock"),
    data_table.column("monthly", "Exported in 30 days, at the pace"),
    data_table.actions_column("Actions", width: 176),
  ]
  live table = data_table.table(@rows, row => "{row.id}", @columns, default_sort: "name")

  <section>
    <header>
      <h2>"Materials"</h2>
      <button on.click={@task = :adding}><Icon name={icons.plus}/>"Add a material"</button>
    </header>
    <data_table.Table
      table={@table}
      label="Materials"
      empty="Add each material that the permit lets in."
    >
      view cell(row, field) {
        id = MaterialId(row.id)
        match field {
          "name" => "{row.name}"
          "duty_rate" => "{words.rate(row.duty_rate)}"
          "stock" => "{words.quantity(row.stock, id)}"
          "monthly" => "{words.estimate(row.monthly, id)}"
          else => <span class="row-buttons">
            <button
              class="ghost small"
              aria-label="Convert {row.name}"
              on.click={@task = :converting(id)}
            >
              "Convert"
            </button>
            <RowButtons
              name={row.name}
              on.edit={@task = :editing(id)}
              on.remove={remove(id, row.name)}
            />
          </span>
        }
      }
    </data_table.Table>
    if @table.page_count > 1 { <data_table.Footer table={@table}/> }
  </section>
  match @task {
    some(:adding) => <MaterialDialog id={none} on.close={@task = none}/>
    some(:editing(id)) => <MaterialDialog id={id} on.close={@task = none}/>
    some(:converting(id)) => <ConvertDialog id={id} on.close={@task = none}/>
    none => {}
  }
}

fn remove(id: MaterialId, name: Str) {
  changes.submit_or_explain("Removed {name}.", book => book.remove_material(id))
}

fn unit_hint(id: MaterialId?) -> Text {
  known = id else return "Such as kg, m or pcs."
  if not desk.book.reported_lots(known).is_empty() {
    return "It's in a filed return, so only Convert can change it."
  }

  "Changing it only renames it. To convert the amounts, use Convert."
}

view MaterialDialog(id: MaterialId?, on.close) {
  live saved = if id is some(known) { desk.book.materials.get(known) } else { none }
  var draft = Draft.of(@saved)

  fn save(edited: Edit<Material?>) {
    material = filled_in(edited)
    known = id
    changes.submit(book => book.save_material(known, material))
    on.close()
  }

  <FormDialog
    title={if id is none { "New material" } else { "Edit this material" }}
    on.close={on.close()}
  >
    <form id="material" edits={edit @draft} key="material" on.submit={save(form)}>
      <KeepTyping form_id="material"/>
      <div class="fields">
        <Field label="Name" is_wide={true}>
          <input autofocus autocomplete="off" value={edit @draft.name}/>
        </Field>
        <Field label="Unit" hint={unit_hint(id)}>
          <input value={edit @draft.unit}/>
        </Field>
        <Field label="Duty rate" unit="%" hint="New arrivals start with this rate.">
          <input inputmode="decimal" value={edit @draft.duty_rate}/>
        </Field>
      </div>
      <FormButtons accept="Save material" on.cancel={on.close()}/>
    </form>
  </FormDialog>
}
