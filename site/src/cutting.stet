// Makes slabs, jars and sheaves, no two alike.
import math { pi, tau }
import random { Rng }
import ./geometry { Ring, square }
import ./piece { Marking, Material, Piece }
import ./shape { Shape }
import ./sketch { Dot, between, fit_to_squares }

// A piece to make: roughly how many squares its outline covers, and for a slab, how many are bored
// out of it.
pub data Order { material: Material, squares: Int, bore: Int = 0 }

// A piece as it's first drawn, around the origin.
data Draft {
  outline: List<Dot>,
  holes: List<List<Dot>> = [],
  grain: List<List<Dot>> = [],
  bands: List<List<Dot>> = [],
}

pub fn cut(edit rng: Rng, order: Order) -> Piece {
  area = F64(order.squares * square * square)
  loop {
    draft = match order.material.form {
      :slab => slab(edit rng, area, order.bore)
      :jar => jar(edit rng, area)
      :sheaf => sheaf(edit rng, area)
    }

    // Jars always stand upright.
    turns = if order.material.form == :jar { 0 } else { [0, 0, 2, 2, 1, 3][rng.below(6)] }
    if finish(edit rng, draft.turned(F64(turns) * pi / 2.0), order.material) is some(piece) {
      return piece
    }
  }
}

fn Draft.turned(self, angle: F64) -> Draft {
  Draft {
    outline: turn(@outline, angle),
    holes: @holes.map(line => turn(line, angle)),
    grain: @grain.map(line => turn(line, angle)),
    bands: @bands.map(line => turn(line, angle)),
  }
}

fn turn(line: [Dot], angle: F64) -> List<Dot> { line.map(dot => dot.turned(angle)) }

fn finish(edit rng: Rng, draft: Draft, material: Material) -> Piece? {
  outline = try fit_to_squares(edit rng, draft.outline)
  var holes = List<Ring>()
  for hole in draft.holes { holes.push(try fit_to_squares(edit rng, hole)) }
  markings =
    draft.grain.map(line => marking(line, false)) + draft.bands.map(line => marking(line, true))
  Piece { shape: try Shape.of(outline, holes: holes), material, markings }
}

fn marking(line: [Dot], is_band: Bool) -> Marking {
  Marking { points: line.map(dot => dot.rounded()), is_band }
}

// A slab has a sawn end on the left, and a broken one on the right.
fn slab(edit rng: Rng, area: F64, bore: Int) -> Draft {
  stretch = between(edit rng, 1.4, if bore > 0 { 1.9 } else { 2.8 })
  (long, thick) = ((area * stretch).sqrt() / 2.0, (area / stretch).sqrt() / 2.0)
  slant = between(edit rng, 0.35, 0.9) * (if rng.chance(0.5) { thick } else { -thick })
  var outline: List<Dot> = [
    Dot { x: -long, y: 5.0 - thick },
    Dot { x: 5.0 - long, y: -thick },
    Dot { y: -thick },
  ]
  for step in 0..=6 {
    down = F64(step) / 3.0 - 1.0
    outline.push(Dot { x: long + slant * down + between(edit rng, -7.0, 7.0), y: thick * down })
  }

  outline.extend([
    Dot { y: thick },
    Dot { x: 4.0 - long, y: thick },
    Dot { x: -long, y: thick - 6.0 },
  ])
  var draft = Draft { outline, grain: crystals(edit rng, long + thick, thick) }
  if bore > 0 { draft.holes.push(bored_hole(edit rng, bore, long)) }
  draft
}

// The glinting edges of salt crystals, spread evenly so that no part looks denser than another.
fn crystals(edit rng: Rng, long: F64, thick: F64) -> List<List<Dot>> {
  spacing = 13.0
  (columns, rows) =
    ((long / spacing).ceil().to_int_clamped(), (thick / spacing).ceil().to_int_clamped())
  var edges = List<List<Dot>>()
  for row in -rows..rows {
    for column in -columns..columns {
      corner = Dot { x: F64(column) + rng.float(), y: F64(row) + rng.float() } * spacing
      arm = Dot { x: between(edit rng, 1.0, 5.0) }.turned(between(edit rng, 0.0, tau))
      edges.push([corner + arm, corner, corner + arm.turned(1.8) * rng.float()])
    }
  }

  edges
}

fn bored_hole(edit rng: Rng, squares: Int, long: F64) -> List<Dot> {
  radius = F64(square) * (F64(squares) / pi).sqrt()
  middle = Dot { x: between(edit rng, 0.7, 1.0) * (radius + 12.0 - long) }
  sides = 12 + squares
  List.filled_by(sides, i => middle + Dot { x: radius }.turned(tau * F64(i) / F64(sides)))
}

// A stoppered jar, cut through the middle to show its hollow.
fn jar(edit rng: Rng, area: F64) -> Draft {
  stretch = between(edit rng, 0.9, 1.35)
  wide = (0.86 * area / stretch / pi).sqrt()
  tall = wide * stretch
  wall = between(edit rng, 7.0, 8.0 + wide / 9.0)
  neck = max(0.42 * wide, wall + 6.0)
  top = -tall * between(edit rng, 1.25, 1.45)

  lip = [
    Dot { x: neck + 7.0, y: top },
    Dot { x: neck + 7.0, y: top + 5.0 },
    Dot { x: neck, y: top + 10.0 },
  ]
  outside = lip[..] + belly(wide, tall, neck) + [Dot { x: 0.5 * wide, y: tall + 3.0 }]
  inside = [Dot { x: neck - wall, y: top + 8.0 }][..] + belly(wide - wall, tall - wall, neck - wall)
  stripes = [-0.42, -0.26, 0.45].map(down => mirrored([Dot { x: 2.0 * wide, y: down * tall }]))
  Draft { outline: mirrored(outside), holes: [mirrored(inside)], bands: stripes }
}

// The right side of an ellipse, from the neck down to the foot.
fn belly(wide: F64, tall: F64, neck: F64) -> List<Dot> {
  (from, to) = ((neck / wide).asin(), pi - 0.45)
  List.filled_by(10, i => {
    angle = from + (to - from) * F64(i) / 9.0
    Dot { x: wide * angle.sin(), y: -tall * angle.cos() }
  })
}

fn mirrored(right: [Dot]) -> List<Dot> {
  right + right.reversed().map(dot => Dot { ..dot, x: -dot.x })
}

// A sheaf is pinched by a band at its waist, and fans out to a ragged end on each side.
fn sheaf(edit rng: Rng, area: F64) -> Draft {
  stretch = between(edit rng, 1.35, 2.1)
  (long, thick) = (0.58 * (area * stretch).sqrt(), 0.58 * (area / stretch).sqrt())
  tufts = 2 * (thick / 4.5).to_int_clamped(3, 14)
  var half = stalk(long, thick, -1.0)
  for tuft in 1..tufts {
    reach = if tuft % 2 == 0 { between(edit rng, 0.0, 5.0) } else { between(edit rng, -6.0, -3.0) }
    half.push(on_stalk(long + reach, thick, 2.0 * F64(tuft) / F64(tufts) - 1.0, 1.0))
  }

  Draft {
    outline: half + turn(half, pi),
    grain: List.filled_by(tufts - 1, i => stalk(long, thick, 2.0 * F64(i + 1) / F64(tufts) - 1.0)),
    bands: [-2.6, 2.6].map(y => turn(mirrored([Dot { x: thick, y }]), pi / 2.0)),
  }
}

fn stalk(long: F64, thick: F64, across: F64) -> List<Dot> {
  List.filled_by(7, i => on_stalk(long, thick, across, F64(i) / 3.0 - 1.0))
}

// `across` picks a stalk and `along` a point on it, and each runs from -1 to 1. The outer stalks
// bend more, so they don't reach as far.
fn on_stalk(long: F64, thick: F64, across: F64, along: F64) -> Dot {
  Dot {
    x: long * along * (1.0 - 0.17 * across * across),
    y: across * thick * (0.66 + 0.34 * along.abs().pow(1.2)),
  }
}
