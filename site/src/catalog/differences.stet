// Shows how a form's lines differ from a recipe, while they're being typed.
import editing { Draft }
import ../desk
import ../words
import ../rules/recipes { Difference, PerPiece, Recipe, differences }
import ../rules/units { MaterialId }
import ./recipe_lines { Line }

fn times_listed(lines: Draft<List<Line>>, material: MaterialId) -> Int {
  lines.count(line => line.material.value() == some(material))
}

// Leaves out the lines that are half typed, and those whose material is listed twice.
fn finished(lines: Draft<List<Line>>) -> Recipe {
  var recipe = Recipe()
  for typed in lines {
    line = typed.value() else continue
    if times_listed(lines, line.material) == 1 { recipe[line.material] = line.per_piece }
  }

  recipe
}

fn amount(per_piece: PerPiece?, material: MaterialId) -> Text {
  if per_piece is some(given) { words.quantity(given, material) } else { "none" }
}

fn describe(it: Difference) -> Text {
  kind = if it.was is none { "added, " } else if it.now is none { "dropped, " } else { "" }
  "{kind}from {amount(it.was, it.material)} to {amount(it.now, it.material)}"
}

// A material whose line isn't finished hasn't been dropped.
pub fn typed_differences(recipe: Recipe, lines: Draft<List<Line>>) -> List<Difference> {
  differences(recipe, finished(lines))
    .filter(it => it.now is not none or times_listed(lines, it.material) == 0)
}

pub view Differences(recipe: Recipe, lines: Draft<List<Line>>) {
  live typed = finished(lines)
  live found = typed_differences(recipe, lines)

  <div class="differences">
    <p>"Compared with the recipe that it replaces"</p>
    <ul>
      for it in @found {
        material = desk.book.materials.get(it.material) else continue
        <li><span>{material.name}</span>" " <b>{describe(it)}</b></li>
      }
      if @typed.size < lines.size {
        <li>"Lines that are unfinished or repeated aren't compared yet."</li>
      } else if @found.is_empty() {
        <li>"Nothing differs."</li>
      }
    </ul>
  </div>
}
