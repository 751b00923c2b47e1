// Lays out the opening, the mixing table and each way of seeing a proof. It's never given a job.
import ./commands { moves_for }
import ./inks { Ink, Inks, Shade, alone, color_mixtures, mix }
import ./messages
import ./press { Layout, Picture, Position, QuarterTurns, count_differences, side }
import ./study { Drawing, Mark, count_plain_differences }

// Color only tints the letters, so a player without it sees all of the same information.
pub type Coloring = plain | colored

// A proof and its number, with the parrot that it should match.
pub data Comparison { number: Int, parrot: Picture, proof: Picture }

// The letter's color and its background, in a terminal's palette of 256.
table tint(shade: Shade) -> (Int, Int) {
  :paper  => (250, 231)
  :red    => (224, 160)
  :yellow => (94, 226)
  :blue   => (153, 26)
  :orange => (52, 208)
  :green  => (194, 28)
  :purple => (225, 91)
  :black  => (244, 16)
}

// A cell is two columns wide, so that it's about square and a turned plate keeps its shape.
fn draw_cell(shade: Shade, coloring: Coloring) -> Text {
  (letter, background) = tint(shade)
  match coloring {
    :plain => "{shade.letter} "
    :colored => "\u{1b}[38;5;{letter};48;5;{background}m{shade.letter} \u{1b}[0m"
  }
}

fn draw_mark(mark: Mark, coloring: Coloring) -> Text {
  match mark {
    :letter(shade) => draw_cell(shade, coloring)
    :unknown => "? "
    :blank => "  "
  }
}

pub fn opening(introduction: Str, first_proof: Str, coloring: Coloring) -> Text {
  """
    THE MISPRINTED PARROT

    {mixing_table(coloring)}

    {messages.help}

    {introduction}

    {first_proof}
    """
}

// The table is worked out by the same function that prints the cells, so the two can't disagree.
pub fn mixing_table(coloring: Coloring) -> Text {
  var lines: List<Text> = ["THE MIXING TABLE"]
  for mixture in color_mixtures() { lines.push(table_row(mixture, recipe(mixture), coloring)) }
  lines.push(table_row(Inks { black: true }, "black, alone or over any other inks", coloring))
  lines.join("\n")
}

fn table_row(mixture: Inks, description: Str, coloring: Coloring) -> Text {
  shade = mix(mixture)
  "  {draw_cell(shade, coloring)} {shade.name.pad_end(7)} {description}"
}

fn recipe(mixture: Inks) -> Text {
  names = mixture.list().map(ink => ink.name)
  if names.is_empty() { "no ink" } else { names.join(" + ") }
}

// The part of the table that's hard to remember, in one line.
fn legend() -> Text {
  var entries = List<Text>()
  for mixture in color_mixtures() {
    keys = mixture.list().map(ink => ink.key)
    if keys.size > 1 { entries.push("{mix(mixture).letter} = {keys.join("+")}") }
  }

  entries.push("{mix(Inks { black: true }).letter} = black over anything")
  entries.join("   ")
}

pub fn plain_differences(inks: [Ink], parrot: Picture, proof: Picture) -> Text {
  require inks.size > 0

  counts = inks.map(ink => "{ink.name} {count_plain_differences(ink, parrot, proof)}")
  "Cells that plainly differ: {counts.join(", ")}."
}

fn caption(pictures: Comparison, sheets_left: Int) -> Text {
  count = count_differences(pictures.parrot, pictures.proof).with_noun("cell is", "cells are")
  """
       {legend()}
    {count} wrong. You have {sheets_left.with_noun("sheet", "sheets")} left.
    """
}

// A proof as it comes off the press.
pub fn whole_proof(pictures: Comparison, sheets_left: Int, coloring: Coloring) -> Text {
  "{side_by_side(pictures, coloring)}\n{caption(pictures, sheets_left)}"
}

pub fn side_by_side(pictures: Comparison, coloring: Coloring) -> Text {
  left = study.whole(pictures.parrot)
  frame(left, heading(0), study.whole(pictures.proof), pictures.number, coloring)
}

// The reply to `look`.
pub fn look(
  pictures: Comparison,
  pulled_with: Layout,
  sheets_left: Int,
  coloring: Coloring,
) -> Text {
  """
    {whole_proof(pictures, sheets_left, coloring)}
    It was pulled with:
    {messages.list_settings(pulled_with)}
    """
}

// The reply to `wrong`.
pub fn wrong(pictures: Comparison, sheets_left: Int, coloring: Coloring) -> Text {
  """
    {wrong_side_by_side(pictures, coloring)}
    {caption(pictures, sheets_left)}
    {plain_differences(Ink.all, pictures.parrot, pictures.proof)}
    """
}

pub fn wrong_side_by_side(pictures: Comparison, coloring: Coloring) -> Text {
  left = study.wrong_cells(pictures.parrot, pictures.proof)
  right = study.wrong_cells(pictures.proof, pictures.parrot)
  frame(left, heading(0), right, pictures.number, coloring)
}

// The reply to `filter`. The cells are compared as they're drawn, with the parrot turned.
pub fn filter(pictures: Comparison, ink: Ink, turns: QuarterTurns, coloring: Coloring) -> Text {
  turned = press.turned(pictures.parrot, turns)
  left = study.one_ink(turned, ink)
  text = """
    {frame(left, heading(turns), study.one_ink(pictures.proof, ink), pictures.number, coloring)}
       {alone(ink).letter} = {ink.name}   . = no {ink.name}   ? = can't tell
    {plain_differences([ink], turned, pictures.proof)}
    """

  if turns == 0 { text } else { "{text}\n{turn_hint(ink, Position { turns })}" }
}

fn turn_hint(ink: Ink, turn: Position) -> Text {
  undo = moves_for(turn.opposite())
  "If the shapes match, {ink.name} was turned {moves_for(turn)} here, and {undo} undoes that."
}

fn heading(turns: QuarterTurns) -> Text {
  if turns == 0 { "THE PARROT" } else { "THE PARROT, TURNED {moves_for(Position { turns })}" }
}

// Draws a proof to the right of the parrot, in under 80 columns.
fn frame(
  parrot: Drawing,
  parrot_title: Str,
  proof: Drawing,
  number: Int,
  coloring: Coloring,
) -> Text {
  ruler = List.filled_by(side, column => "{from_middle(column)} ").join("")
  var lines: List<Text> = [
    paired(" ", parrot_title.pad_end(2 * side), "PROOF {number}"),
    paired(" ", ruler, ruler),
  ]

  for row in 0..side {
    label = "{from_middle(row)}"
    lines.push(paired(label, draw_row(parrot, row, coloring), draw_row(proof, row, coloring)))
  }

  lines.join("\n")
}

// Rows and columns are numbered from the cell that plates turn on, which makes turns easy to count.
fn from_middle(index: Int) -> Int { (index - side / 2).abs() }

fn paired(label: Str, left: Str, right: Str) -> Text {
  "{label}  {left}   {label}  {right}".trim_end()
}

fn draw_row(drawing: Drawing, row: Int, coloring: Coloring) -> Text {
  drawing[row * side..(row + 1) * side].map(mark => draw_mark(mark, coloring)).join("")
}
