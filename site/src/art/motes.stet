// Small drifting lights: each unit that a fish eats or gives to its coral, and the diver's bubbles.
import gpu
import graphics { Fragment, RenderPass }
import shading { Quad, Rgb, Vec2, fract, random, rgb, sin, smoothstep, vec2 }
import ../life/diver { Diver }
import ../life/lagoon { Transfer }
import ./light { Light }

// When months go by there are thousands of transfers a second, so only some are shown.
const most_sparks = 260
const breath_seconds: F32 = 4

pub table Kind | seconds: F32 {
  bite         | 0.9
  gift         | 2.6
  bubble       | 7
}

// It travels from `from` to `to` as its `age` goes from 0.0 to 1.0. `luck` is a random number.
pub data Mote { kind: Kind, from: Vec2, to: Vec2, luck: F32, age: F32 = 0 }

pub type Motes { all: List<Mote> = [], made: Int = 0, until_bubble: F32 = 0 }

pub fn Motes.new() -> Motes { Motes {} }

fn Motes.luck(edit self) -> F32 {
  @made = @made +% 1
  random(@made)
}

pub fn Motes.show(edit self, transfers: [Transfer]) {
  sparks = @all.count(mote => mote.kind != :bubble)
  room = (most_sparks - sparks).clamp(0, transfers.size)
  for k in 0..room {
    transfer = transfers[k * transfers.size / room]
    kind: Kind = if transfer.is_gift { :gift } else { :bite }
    @all.push(Mote { kind, from: transfer.from, to: transfer.to, luck: @luck() })
  }
}

// The diver breathes out for the first part of every breath.
pub fn Motes.drift(edit self, diver: Diver, time: F32, seconds: F32) {
  for edit mote in @all { mote.age += seconds / mote.kind.seconds }
  @all.retain(mote => mote.age < 1)

  @until_bubble -= seconds
  if @until_bubble > 0 or fract(time / breath_seconds) > 0.3 { return }
  @until_bubble = 0.05
  (mouth, luck) = (diver.place(vec2(5.8, -0.2)), @luck())
  rise = vec2(@luck() * 12 - 3, -34 - luck * 22)
  @all.push(Mote { kind: :bubble, from: mouth, to: mouth + rise, luck })
}

// A cloud of bubbles, from where something has landed on the seabed.
pub fn Motes.burst(edit self, at: Vec2) {
  for _ in 0..50 {
    (side, luck) = (@luck() * 2 - 1, @luck())
    from = at + vec2(side * 5, @luck() * -4)
    @all.push(Mote {
      kind: :bubble,
      from,
      to: from + vec2(side * 12, -12 - luck * 45),
      luck,
      age: 0.05,
    })
  }
}

pub fn Motes.draw(self, edit pass: RenderPass, light: Light) {
  if @all.is_empty() { return }
  pass.draw_quads(
    gpu.Buffer.of(@all),
    :add,
    mote => mote.quad(),
    (pixel, mote) => mote.light_at(pixel, light).opaque(),
  )
}

fn Mote.quad(self) -> Quad {
  wobble = vec2(sin(@age * 12 + @luck * 40), 0) * (sin(@age * 3.14) * 0.6)
  radius = if @kind == :bubble { 0.2 + @luck.powi(3) * 0.5 + @age * 0.25 } else { 1.1 }
  Quad.square(@from.mix(@to, @age) + wobble, radius)
}

fn Mote.light_at(self, pixel: Fragment, light: Light) -> Rgb {
  offset = pixel.uv * 2 - 1
  distance = offset.length()
  spark = smoothstep(1, 0, distance).powi(7) * 3 + smoothstep(1, 0, distance) * 0.1
  fade = smoothstep(0, 0.1, @age) * smoothstep(1, 0.85, @age)
  match @kind {
    :bite => rgb(0.3, 1, 0.5) * (spark * fade)

    // A gift flares as the coral takes it.
    :gift => rgb(1, 0.62, 0.2) * (spark * fade * (0.6 + smoothstep(0.7, 0.9, @age) * 1.6))
    :bubble => {
      rim = smoothstep(1, 0.85, distance) * (0.08 + distance.powi(4))
      glint = smoothstep(0.35, 0.1, (offset + 0.35).length())
      (light.palette.sun + rgb(0.1, 0.15, 0.2)) * ((rim * 0.8 + glint) * fade)
    }
  }
}

test "a flood of transfers shows as a limited number of sparks, which fade" {
  var motes = Motes()
  motes.show(List.filled(5000, Transfer { from: vec2(1, 1), to: vec2(1, 5), is_gift: true }))
  expect motes.all.size == most_sparks

  for _ in 0..30 { motes.drift(Diver {}, 0, 0.1) }
  expect not motes.all.is_empty() and motes.all.all(mote => mote.kind == :bubble)
}
