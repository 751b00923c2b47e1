import ./inks { Ink, mix }

fn any_bird() -> Bird {
  Bird {
    plumage: each(Plumage.all),
    head: each(0..heads.size),
    wing: each(0..wings.size),
    tail: each(0..tails.size),
    faces_right: each(false, true),
  }
}

test "every stencil fits the plates" {
  for stencil in heads + wings + tails + [body] {
    rows = stencil.rows.lines()
    expect stencil.top + rows.size <= side
    expect rows.all(row => row.size == side)
  }
}

fn shows(cell: Inks, ink: Ink) -> Bool {
  is_hidden = (mix(cell), ink) is (:black, :red | :yellow | :blue) | (:purple, :yellow)
  cell.has(ink) and not is_hidden
}

test "every bird shows plenty of each ink" {
  plates = any_bird().plates()
  for ink in Ink.all { expect plates.count(cell => shows(cell, ink)) >= 12 }
}

test "every bird hides some color under black" {
  expect any_bird().plates().any(cell => cell.black and cell != Inks { black: true })
}

test "a bird that faces right is a mirror image" {
  bird = Bird { plumage: :scarlet, head: 0, wing: 0, tail: 0, faces_right: false }
  left = bird.plates()
  right = Bird { ..bird, faces_right: true }.plates()
  expect left != right
  for row in 0..side {
    expect left[row * side..(row + 1) * side].reversed() == right[row * side..(row + 1) * side]
  }
}

test "each of the 432 birds can be chosen" {
  var rng = random.new(0), seen = Set<Bird>()
  for _ in 0..10_000 { seen.add(choose(edit rng)) }
  expect seen.size == 432
}
