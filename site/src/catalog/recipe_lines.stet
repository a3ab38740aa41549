// The part of a form in which a recipe is typed, one material to a line.
import calls
import editing { Draft }
import icons { Icon }
import ../desk
import ../forms/form_parts { MaterialOptions, held, without_zeros }
import ../rules/recipes { PerPiece, Recipe }
import ../rules/units { MaterialId }

pub data Line { key id: Int, material: MaterialId, per_piece: PerPiece }

pub fn lines_of(recipe: Recipe) -> List<Line> {
  recipe.map((material, per_piece) => Line { id: Int(material), material, per_piece })
}

pub fn recipe_of(lines: [Line]) -> Recipe {
  var recipe: Recipe = Map()
  for i, line in lines {
    if recipe.has(line.material) {
      fail calls.invalid("This material is listed twice.", field: "lines[{i}].material")
    }

    recipe[line.material] = line.per_piece
  }

  recipe
}

pub fn held_in(lines: Draft<List<Line>>) -> List<MaterialId> {
  lines.flat_map(line => held(line.material, line.per_piece.text()))
}

// As form_parts.hide_zeros, which can't take the draft of another type.
pub fn hide_line_zeros(edit lines: Draft<List<Line>>) {
  for edit line in lines {
    full = "{line.per_piece.text()}"
    editing.enter(edit line.per_piece, full, shown: without_zeros(full))
  }
}

pub fn fill_lines(edit lines: Draft<List<Line>>, recipe: Recipe) {
  lines.set(lines_of(recipe))
  hide_line_zeros(edit lines)
}

// `on.touch` hears when the clerk edits, adds or removes a line.
pub view RecipeLines(edit lines: Draft<List<Line>>, on.touch) {
  fn add_line() {
    @lines.add().id.set(Random.below(1 << 50))
    on.touch()
  }

  fn remove_line(at: Int) {
    _ = @lines.remove(at)
    on.touch()
  }

  <fieldset class="recipe-lines" on.input={on.touch()}>
    <legend>"Imported materials in one piece"</legend>
    for i, line in @lines {
      unit = if line.material.value() is some(id) {
        desk.book.materials.get(id)?.unit else ""
      } else {
        ""
      }
      <div class="line">
        <div>
          <select aria-label="Material {i + 1}" value={edit @lines[i].material}>
            <MaterialOptions/>
          </select>
        </div>
        <div>
          <span class="input">
            <input
              aria-label="Amount {i + 1}"
              inputmode="decimal"
              value={edit @lines[i].per_piece}
            />
            <span>{unit}</span>
          </span>
        </div>
        <button
          type="button"
          class="ghost icon"
          aria-label="Remove line {i + 1}"
          on.click={remove_line(i)}
        >
          <Icon name={icons.x}/>
        </button>
      </div>
    }
    <button type="button" class="small" on.click={add_line()}>
      <Icon name={icons.plus}/>"Add a line"
    </button>
  </fieldset>
}
