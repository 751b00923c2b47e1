import ./samples { four_dots }

test "the published mixing table" {
  expect mixing_table(:plain) == """
    THE MIXING TABLE
      .  paper   no ink
      r  red     red
      y  yellow  yellow
      b  blue    blue
      O  orange  red + yellow
      P  purple  red + blue
      G  green   yellow + blue
      P  purple  red + yellow + blue
      K  black   black, alone or over any other inks
    """
}

expect legend() == "O = r+y   P = r+b   G = y+b   P = r+y+b   K = black over anything"

// The yellow dot has slipped onto the red one.
fn misprinted_dots() -> Comparison {
  slips = Layout { yellow: Position { right: 4, down: 4 } }
  Comparison {
    number: 1,
    parrot: press.artwork(four_dots()),
    proof: press.print(four_dots(), slips),
  }
}

fn perfect_proof(picture: Picture) -> Comparison {
  Comparison { number: 1, parrot: picture, proof: picture }
}

test "a proof is drawn beside the parrot" {
  lines = side_by_side(misprinted_dots(), :plain).lines()
  expect lines.size == 19
  expect lines[0] == "   THE PARROT                              PROOF 1"
  expect lines[1] == "   8 7 6 5 4 3 2 1 0 1 2 3 4 5 6 7 8       8 7 6 5 4 3 2 1 0 1 2 3 4 5 6 7 8"
  expect lines[6] == "4  . . . . y . . . . . . . b . . . .    4  . . . . . . . . . . . . b . . . ."
  expect lines[10] == "0  . . . . . . . . r . . . . . . . .    0  . . . . . . . . O . . . . . . . ."
  expect lines[14] == "4  . . . . K . . . . . . . . . . . .    4  . . . . K . . . . . . . . . . . ."
}

// The red, green and blue of an entry in xterm's palette: a cube of colors, and then grays. The
// first 16 entries depend on the terminal's theme, so they can't stand for an ink.
fn rgb(entry: Int) -> (Int, Int, Int) {
  require 16 <= entry <= 255

  if entry >= 232 {
    gray = 8 + 10 * (entry - 232)
    return (gray, gray, gray)
  }

  steps = [0, 95, 135, 175, 215, 255]
  cube = entry - 16
  (steps[cube / 36], steps[cube / 6 % 6], steps[cube % 6])
}

// What a person would call the color, going by its hue.
fn looks_like(entry: Int) -> Shade? {
  (red, green, blue) = rgb(entry)
  high = max(red, max(green, blue))
  chroma = high - min(red, min(green, blue))
  if chroma == 0 {
    return if high < 50 { :black } else if high > 220 { :paper } else { none }
  }

  hue = if high == red {
    (360 + 60 * (green - blue) / chroma) % 360
  } else if high == green {
    120 + 60 * (blue - red) / chroma
  } else {
    240 + 60 * (red - green) / chroma
  }

  match hue {
    0..=14 | 345..=359 => :red
    15..=44 => :orange
    45..=70 => :yellow
    90..=150 => :green
    200..=250 => :blue
    265..=305 => :purple
    else => none
  }
}

fn brightness(entry: Int) -> Int {
  (red, green, blue) = rgb(entry)
  (299 * red + 587 * green + 114 * blue) / 1000
}

test "each shade is tinted as the color that it's named for, with a letter that stands out" {
  shade = each(Shade.all)
  (codes, rest) = draw_cell(shade, :colored).cut('m')
  expect rest == "{shade.letter} \u{1b}[0m"

  ["\u{1b}[38", "5", front, "48", "5", back] = codes.split(';').list() else panic("no tint")
  letter = front.to_int() else panic("no color for the letter")
  background = back.to_int() else panic("no color for the background")
  expect looks_like(background) == shade
  expect (brightness(letter) - brightness(background)).abs() >= 60
}

test "every cell of the pictures and the table has its own shade's tint" {
  shade = each(Shade.all)
  cell = draw_cell(shade, :colored)
  picture: Picture = List.filled(press.area, shade)
  expect side_by_side(perfect_proof(picture), :colored).count(cell) == 2 * press.area
  expect mixing_table(:colored).contains("{cell} {shade.name} ")
}

test "only the wrong cells keep their letters and tints, and no line ends in a space" {
  lines = wrong_side_by_side(misprinted_dots(), :plain).lines()
  expect lines[2] == "8                                       8"
  expect lines[6] == "4          y                            4          ."
  expect lines[10] == "0                  r                    0                  O"

  colored = wrong_side_by_side(misprinted_dots(), :colored)
  expect colored.count("\u{1b}[0m") == 4
  expect colored.contains(draw_cell(each(Shade.yellow, :paper, :red, :orange), :colored))
  expect not colored.contains(" \n") and not colored.ends_with(" ")
}

test "a filter's letters have their usual tints, and a question mark has none" {
  ink = each(Ink.all)
  drawing = filter(perfect_proof(press.artwork(four_dots())), ink, 0, :colored)
  hidden = if ink == :black { 0 } else { 2 }
  expect drawing.count(draw_cell(alone(ink), :colored)) == 2
  expect drawing.count("\u{1b}[0m? \u{1b}[38") == hidden
  expect drawing.count(draw_cell(:paper, :colored)) == 2 * press.area - 2 - hidden
}
