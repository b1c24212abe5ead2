// The shapes that coral colonies grow into. Each is laid out once, fully grown, as pieces that
// say when they appear.
import math { pi }
import random { Rng }
import shading { Vec2, direction, mix, vec2 }
import ./limb { Limb }

pub type Form = staghorn | fan | fingers | brain | table_top

// A dome is half an ellipse, and a plate is a whole one. Each is as wide as its limb's
// `from_radius`, and as high as its `to_radius`.
pub type Shape = branch | stone | dome | plate

// The limb is measured from the colony's root. The piece grows out as the colony's age goes from
// `begins` to `ends`, where 1.0 is fully grown.
pub data Piece { shape: Shape, limb: Limb, begins: F32, ends: F32 }

// How a branching form forks. `fork` is the angle between a branch and its parent, and `lift` how
// strongly the branches turn upward.
data Habit { trunks: Int, generations: Int, fork: F32, lift: F32, thickness: F32, taper: F32 }

const staghorn = Habit {
  trunks: 3,
  generations: 4,
  fork: 0.55,
  lift: 0.2,
  thickness: 0.6,
  taper: 0.8,
}

const fan = Habit { trunks: 3, generations: 6, fork: 0.36, lift: 0.04, thickness: 0.27, taper: 0.8 }

const fingers = Habit {
  trunks: 7,
  generations: 2,
  fork: 0.3,
  lift: 0.25,
  thickness: 0.5,
  taper: 0.98,
}

// `height` is about how tall the grown colony stands.
pub fn lay_out(form: Form, height: F32, edit rng: Rng) -> List<Piece> {
  match form {
    :staghorn => bush(staghorn, height, edit rng)
    :fan => bush(fan, height * 0.9, edit rng)
    :fingers => bush(fingers, 1.5 + height * 0.3, edit rng)
    :brain => [lump(:dome, Vec2.zero(), vec2(1, 0.95) * (1.6 + height * 0.16))]
    :table_top => tiers(height, edit rng)
  }
}

pub fn lump(shape: Shape, at: Vec2, size: Vec2, begins: F32 = 0, ends: F32 = 1) -> Piece {
  limb = Limb { from: at, to: at, from_radius: size.x, to_radius: size.y }
  Piece { shape, limb, begins, ends }
}

fn tiers(height: F32, edit rng: Rng) -> List<Piece> {
  List.filled_by(4, tier => {
    rise = F32(tier) / 4
    at = vec2(spread(edit rng) * 1.6, -0.5 - rise * (1.8 + height * 0.22))
    lump(
      :plate,
      at,
      vec2(1, 0.3) * (3.3 - rise * 1.7 + height * 0.07),
      rise * 0.7,
      rise * 0.7 + 0.45,
    )
  })
}

// A branch that's still to be laid out.
data Bud { at: Vec2, angle: F32, length: F32, radius: F32, generation: Int }

fn bush(habit: Habit, height: F32, edit rng: Rng) -> List<Piece> {
  var pieces = List<Piece>(), buds = Deque<Bud>()
  for trunk in 0..habit.trunks {
    lean = (F32(trunk) + 0.5) / F32(habit.trunks) - 0.5
    buds.push_back(Bud {
      at: vec2(lean * 1.2, 0),
      angle: -pi / 2 + lean * (1.3 + F32(habit.trunks) * 0.15),
      length: height * 1.25 / F32(habit.generations),
      radius: habit.thickness,
      generation: 0,
    })
  }

  while buds.pop_front() is some(bud) {
    piece = bud.piece(habit, edit rng)
    pieces.push(piece)
    if bud.generation + 1 == habit.generations { continue }
    for side in [-1, 1] {
      if bud.generation > 0 and rng.chance(0.1) { continue }
      buds.push_back(bud.fork(habit, piece.limb, F32(side) * (1 + spread(edit rng) * 0.6)))
    }
  }

  pieces
}

fn Bud.piece(self, habit: Habit, edit rng: Rng) -> Piece {
  tip = @at + direction(@angle) * (@length * (1 + spread(edit rng) * 0.35))
  Piece {
    shape: :branch,
    limb: Limb { from: @at, to: tip, from_radius: @radius, to_radius: @radius * habit.taper },
    begins: F32(@generation) / F32(habit.generations),
    ends: F32(@generation + 1) / F32(habit.generations),
  }
}

fn Bud.fork(self, habit: Habit, parent: Limb, side: F32) -> Bud {
  Bud {
    at: parent.to,
    angle: mix(@angle + habit.fork * side, -pi / 2, habit.lift),
    length: @length * 0.85,
    radius: parent.to_radius,
    generation: @generation + 1,
  }
}

// A random number from -1.0 to 1.0.
pub fn spread(edit rng: Rng) -> F32 { F32(rng.float()) * 2 - 1 }

test "no branch appears before the one that it grows from is finished" (seed: u8) {
  var rng = random.new(seed)
  pieces = lay_out(:staghorn, 12, edit rng)
  for piece in pieces.filter(piece => piece.begins > 0) {
    expect pieces.any(parent => parent.limb.to == piece.limb.from and parent.ends == piece.begins)
  }
}
