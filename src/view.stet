// Turns the game's values into the lines that the player reads.
import ./inks { Ink, Inks, color_mixtures, mix }

// The table is worked out by the same function that prints the cells, so the two can't disagree.
pub fn mixing_table() -> Text {
  var lines: List<Text> = ["THE MIXING TABLE"]
  for mixture in color_mixtures() { lines.push(table_row(mixture, recipe(mixture))) }
  lines.push(table_row(Inks { black: true }, "black, alone or over any other inks"))
  lines.join("\n")
}

fn table_row(mixture: Inks, description: Str) -> Text {
  shade = mix(mixture)
  "  {shade.letter} {shade.name.pad_end(7)} {description}"
}

fn recipe(mixture: Inks) -> Text {
  names = Ink.all.filter(ink => mixture.has(ink)).map(ink => ink.name)
  if names.is_empty() { "no ink" } else { names.join(" + ") }
}
