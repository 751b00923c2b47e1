// The four inks, and the mixing table that says how a cell looks once they've been laid on it.

pub table Ink | key: Str {
  red         | "r"
  yellow      | "y"
  blue        | "b"
  black       | "k"
}

// The inks that lie on one cell.
pub data Inks { red: Bool = false, yellow: Bool = false, blue: Bool = false, black: Bool = false }

pub fn Inks.has(self, ink: Ink) -> Bool {
  match ink {
    :red => @red
    :yellow => @yellow
    :blue => @blue
    :black => @black
  }
}

pub fn Inks.list(self) -> List<Ink> { Ink.all.filter(ink => @has(ink)) }

// What the eye sees. One colored ink alone has a small letter, so that mixtures stand out.
pub table Shade | letter: Str {
  paper         | "."
  red           | "r"
  yellow        | "y"
  blue          | "b"
  orange        | "O"
  green         | "G"
  purple        | "P"
  black         | "K"
}

// Pictures are judged by their shades, so two that differ mustn't be drawn with the same letters.
pub proof fn each_shade_has_its_own_letter(a: Shade, b: Shade) {
  claim (a.letter == b.letter) == (a == b)
}

table mixture(red: Bool, yellow: Bool, blue: Bool, black: Bool) -> Shade {
  _     | _     | _     | true  => :black
  false | false | false | false => :paper
  true  | false | false | false => :red
  false | true  | false | false => :yellow
  false | false | true  | false => :blue
  true  | true  | false | false => :orange
  false | true  | true  | false => :green
  true  | _     | true  | false => :purple
}

pub fn mix(inks: Inks) -> Shade {
  // Black hides whatever is under it, and nothing else passes for black or for bare paper.
  claim (result == :black) == inks.black
  claim (result == :paper) == (inks == Inks {})

  // Wherever there's no black, the shade tells which inks are there, except for yellow in purple.
  claim if not inks.black {
    inks.red == (result is :red | :orange | :purple)
      and inks.blue == (result is :blue | :green | :purple)
      and (result == :purple or inks.yellow == (result is :yellow | :orange | :green))
  }

  mixture(inks.red, inks.yellow, inks.blue, inks.black)
}

// Lists every way that the three colored inks can meet, with the simplest first.
pub fn color_mixtures() -> List<Inks> {
  var mixtures = List<Inks>()
  for blue in [false, true] {
    for yellow in [false, true] {
      for red in [false, true] { mixtures.push(Inks { red, yellow, blue }) }
    }
  }

  mixtures.sorted_by(inks => inks.list().size)
}
