// Builds a parrot from a head, a wing, a tail and a plumage, and cuts its four plates.
import random
import ./inks { Inks }
import ./press { Plates, area, side }

const bare = Inks {}
const red = Inks { red: true }
const yellow = Inks { yellow: true }
const blue = Inks { blue: true }
const orange = Inks { red: true, yellow: true }
const green = Inks { yellow: true, blue: true }
const purple = Inks { red: true, blue: true }
const plum = Inks { red: true, yellow: true, blue: true }  // This prints just like purple.

// The inks for a stencil's head, face, crest, breast, wing, stripe, primaries and tail, in that
// order. Every plumage needs plenty of each color, or that plate couldn't be found on a proof.
pub table Plumage | title: Str             | coats: [Inks; 8] {
  scarlet         | "scarlet macaw"        | [red, bare, red, red, yellow, green, blue, purple]
  gold            | "blue-and-gold macaw"  | [blue, bare, green, orange, blue, purple, blue, red]
  lorikeet        | "rainbow lorikeet"     | [blue, blue, purple, orange, green, yellow, green, red]
  conure          | "sun conure"           | [orange, bare, red, orange, yellow, green, blue, green]
  amazon          | "red-lored amazon"     | [green, yellow, red, green, red, orange, blue, red]
  eclectus        | "eclectus"             | [red, bare, orange, purple, red, plum, blue, yellow]
  parakeet        | "plum-headed parakeet" | [plum, red, purple, yellow, green, red, green, blue]
  rosella         | "eastern rosella"      | [red, bare, orange, yellow, purple, green, blue, plum]
}

// A stencil's first row goes on the row `top` of the plates. Its letters are the initials of the
// parts above, K is black over whatever is there already, and E is an eye on the face.
data Stencil { top: Int, rows: Text }

const part_letters = "hfcbwspt"

const body = Stencil {
  top: 6,
  rows: """
    ....bbbbbb.......
    ....bbbbbbb......
    ....bbbbbbb......
    .....bbbbbb......
    ......bbbbb......
    ......K.K........
    ..KKKKKKKKKKKKK..
    """,
}

const heads: List<Stencil> = [
  Stencil {
    top: 1,
    rows: """
      .....hhhh........
      ....hfffhh.......
      ..KKKfEfhh.......
      .KKKKfffhh.......
      .KK.Khhhhhh......
      .K...............
      """,
  },
  Stencil {
    top: 0,
    rows: """
      .......ccc..c....
      .....hhhcccc.....
      ....hfffhh..c....
      ...KKfEfhccc.....
      ..KKKfffhh.......
      ..K.Khhhhh.......
      """,
  },
  Stencil {
    top: 0,
    rows: """
      ....c.c.c........
      ....chchch.......
      ....hfffhh.......
      ..KKKfEfhhh......
      ..KKKfffhhh......
      ..K.ccccccc......
      """,
  },
]

const wings: List<Stencil> = [
  Stencil {
    top: 6,
    rows: """
      ........www......
      .......wwwww.....
      .......ssssss....
      ........ppppp....
      .........ppppp...
      ............pp...
      """,
  },
  Stencil {
    top: 3,
    rows: """
      ..............pp.
      .............spp.
      ............sspp.
      ........wwwwssp..
      .......wwwwsspp..
      ........wwsspp...
      ..........pp.....
      """,
  },
  Stencil {
    top: 6,
    rows: """
      ........wwww.....
      .......wwwwsspp..
      .......wwwsspppp.
      ........wsspp....
      ..........pppp...
      """,
  },
]

const tails: List<Stencil> = [
  Stencil {
    top: 11,
    rows: """
      .........ttt.....
      ..........ttt....
      ..........ttt....
      ...........ttt...
      ............ttt..
      ..............tt.
      """,
  },
  Stencil {
    top: 11,
    rows: """
      .........tt......
      .........ttt.....
      .........tttt....
      ........tttttt...
      ........p.pp.p...
      """,
  },
  Stencil {
    top: 11,
    rows: """
      .........ttt.....
      .........ttt.....
      .........tttt....
      .........tt.tt...
      .........tt..tp..
      ..........p...p..
      """,
  },
]

type StencilNumber = Int where 0 <= it <= 2

pub data Bird {
  plumage: Plumage,
  head: StencilNumber,
  wing: StencilNumber,
  tail: StencilNumber,
  faces_right: Bool,
}

pub fn choose(edit rng: random.Rng) -> Bird {
  Bird {
    plumage: Plumage.all[rng.below(Plumage.all.size)],
    head: rng.below(heads.size),
    wing: rng.below(wings.size),
    tail: rng.below(tails.size),
    faces_right: rng.below(2) == 1,
  }
}

pub fn Bird.plates(self) -> Plates {
  var cells = List.filled(area, bare)

  // The tail goes first, so that its color runs on under the black perch.
  for stencil in [tails[@tail], body, heads[@head], wings[@wing]] {
    for row, line in stencil.rows.lines() {
      for at, letter in line.bytes {
        column = if @faces_right { side - 1 - at } else { at }
        edit cell = cells[(stencil.top + row) * side + column]
        cell = painted(cell, letter, @plumage)
      }
    }
  }

  cells
}

fn painted(under: Inks, letter: u8, plumage: Plumage) -> Inks {
  match letter {
    '.' => under
    'K' => Inks { ..under, black: true }
    'E' => Inks { ..coat('f', plumage), black: true }
    else => coat(letter, plumage)
  }
}

fn coat(letter: u8, plumage: Plumage) -> Inks {
  plumage.coats[part_letters.find(letter) else panic("a stencil names a part that birds lack")]
}
