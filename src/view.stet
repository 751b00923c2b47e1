// Turns the game's values into the lines that the player reads.
import ./inks { Inks, color_mixtures, mix }
import ./press { Picture, side }

// The table is worked out by the same function that prints the cells, so the two can't disagree.
pub fn mixing_table() -> Text {
  var lines: List<Text> = ["THE MIXING TABLE"]
  for mixture in color_mixtures() { lines.push(table_row(mixture, recipe(mixture))) }
  lines.push(table_row(Inks { black: true }, "black, alone or over any other inks"))
  lines.join("\n")
}

fn table_row(mixture: Inks, description: Str) -> Text {
  shade = mix(mixture)
  "  {shade.letter} {shade.name.pad_end(7)} {description}"
}

fn recipe(mixture: Inks) -> Text {
  names = mixture.list().map(ink => ink.name)
  if names.is_empty() { "no ink" } else { names.join(" + ") }
}

// The part of the table that's hard to remember, in one line.
pub fn legend() -> Text {
  var entries = List<Text>()
  for mixture in color_mixtures() {
    keys = mixture.list().map(ink => ink.key)
    if keys.size > 1 { entries.push("{mix(mixture).letter} = {keys.join("+")}") }
  }

  entries.push("{mix(Inks { black: true }).letter} = black over anything")
  entries.join("   ")
}

// Draws a proof to the right of the parrot, in under 80 columns. A cell is two columns wide, so
// that it's about square and a turned plate keeps its shape.
pub fn side_by_side(parrot: Picture, proof: Picture, title: Str) -> Text {
  ruler = List.filled_by(side, column => "{from_middle(column)} ").join("")
  var lines: List<Text> = [
    paired(" ", "THE PARROT".pad_end(2 * side), title),
    paired(" ", ruler, ruler),
  ]

  for row in 0..side {
    lines.push(paired("{from_middle(row)}", draw_row(parrot, row), draw_row(proof, row)))
  }

  lines.join("\n")
}

// Rows and columns are numbered from the cell that plates turn on, which makes turns easy to count.
fn from_middle(index: Int) -> Int { (index - side / 2).abs() }

fn paired(label: Str, left: Str, right: Str) -> Text {
  "{label}  {left}   {label}  {right}".trim_end()
}

fn draw_row(picture: Picture, row: Int) -> Text {
  picture[row * side..(row + 1) * side].map(shade => "{shade.letter} ").join("")
}
