// The four inks, and the mixing table that says how a cell looks once they've been laid on it.

pub table Ink | key: Str {
  red         | "r"
  yellow      | "y"
  blue        | "b"
  black       | "k"
}

// A set of inks, such as those that lie on one cell.
pub data Inks { red: Bool = false, yellow: Bool = false, blue: Bool = false, black: Bool = false }

pub fn Inks.of(inks: [Ink]) -> Inks {
  Inks {
    red: inks.has(:red),
    yellow: inks.has(:yellow),
    blue: inks.has(:blue),
    black: inks.has(:black),
  }
}

pub fn Inks.has(self, ink: Ink) -> Bool {
  match ink {
    :red => @red
    :yellow => @yellow
    :blue => @blue
    :black => @black
  }
}

pub fn Inks.list(self) -> List<Ink> { Ink.all.filter(ink => @has(ink)) }

// What the eye sees. One colored ink alone has a small letter, so that mixtures stand out.
pub table Shade | letter: Str {
  paper         | "."
  red           | "r"
  yellow        | "y"
  blue          | "b"
  orange        | "O"
  green         | "G"
  purple        | "P"
  black         | "K"
}

// Pictures are judged by their shades, so two that differ mustn't be drawn with the same letters.
pub proof fn each_shade_has_its_own_letter(a: Shade, b: Shade) {
  claim (a.letter == b.letter) == (a == b)
}

table mixture(red: Bool, yellow: Bool, blue: Bool, black: Bool) -> Shade {
  _     | _     | _     | true  => :black
  false | false | false | false => :paper
  true  | false | false | false => :red
  false | true  | false | false => :yellow
  false | false | true  | false => :blue
  true  | true  | false | false => :orange
  false | true  | true  | false => :green
  true  | _     | true  | false => :purple
}

pub fn mix(inks: Inks) -> Shade {
  // Black hides whatever is under it, and nothing else passes for black or for bare paper.
  claim (result == :black) == inks.black
  claim (result == :paper) == (inks == Inks {})

  // Wherever there's no black, the shade tells which inks are there, except for yellow in purple.
  claim if not inks.black {
    inks.red == (result is :red | :orange | :purple)
      and inks.blue == (result is :blue | :green | :purple)
      and (result == :purple or inks.yellow == (result is :yellow | :orange | :green))
  }

  mixture(inks.red, inks.yellow, inks.blue, inks.black)
}

pub table alone(ink: Ink) -> Shade {
  :red    => :red
  :yellow => :yellow
  :blue   => :blue
  :black  => :black
}

// Whether a cell of this shade has this ink on it, or none if the player can't tell.
pub table reveals(shade: Shade, ink: Ink) -> Bool? {
  :black                       | :black  => true
  :black                       | _       => none
  :purple                      | :yellow => none
  :red or :orange or :purple   | :red    => true
  :yellow or :orange or :green | :yellow => true
  :blue or :green or :purple   | :blue   => true
  _                            | _       => false
}

// Whichever inks made this shade, this ink is among them, or else it never is.
pub spec fn must_be(shade: Shade, ink: Ink, is_there: Bool) -> Bool {
  every inks: Inks {
    if mix(inks) == shade { inks.has(ink) == is_there }
  }
}

pub proof fn reveals_all_that_is_certain(shade: Shade, ink: Ink) {
  claim (reveals(shade, ink) == true) == must_be(shade, ink, true)
  claim (reveals(shade, ink) == false) == must_be(shade, ink, false)

  // A shade that hides the ink can be mixed with it or without it.
  prove mix(inks_for(shade, true)) == shade and mix(inks_for(shade, false)) == shade
}

// Whichever inks made these two shades, one of them has this ink and the other doesn't.
pub spec fn must_differ(ink: Ink, one: Shade, other: Shade) -> Bool {
  every a: Inks {
    every b: Inks {
      if mix(a) == one and mix(b) == other { a.has(ink) != b.has(ink) }
    }
  }
}

pub fn plainly_differ(ink: Ink, one: Shade, other: Shade) -> Bool {
  claim result == must_differ(ink, one, other)

  // A shade that hides the ink can be mixed to agree with the other shade.
  spec hidden = reveals(one, ink) == true or reveals(other, ink) == true
  prove mix(inks_for(one, hidden)) == one and mix(inks_for(other, hidden)) == other

  reveals(one, ink) is some(in_one) and reveals(other, ink) == not in_one
}

// One way to mix a shade, with all of the inks that it hides or with none of them.
spec fn inks_for(shade: Shade, hidden: Bool) -> Inks {
  Inks {
    red: reveals(shade, :red) else hidden,
    yellow: reveals(shade, :yellow) else hidden,
    blue: reveals(shade, :blue) else hidden,
    black: shade == :black,
  }
}

// Lists every way that the three colored inks can meet, with the simplest first.
pub fn color_mixtures() -> List<Inks> {
  var mixtures = List<Inks>()
  for blue in [false, true] {
    for yellow in [false, true] {
      for red in [false, true] { mixtures.push(Inks { red, yellow, blue }) }
    }
  }

  mixtures.sorted_by(inks => inks.list().size)
}
