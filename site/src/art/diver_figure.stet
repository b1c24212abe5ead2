// Paints the diver and the torch, which are built of rounded limbs.
import gpu
import graphics { RenderPass }
import shading { Rgb, Rgba, Vec2, direction, rgb, sin, smoothstep, vec2 }
import ../life/diver { Diver }
import ../life/shelter { Shelter }
import ./light { Light }
import ./limb { Limb, sun_on }
import ./shadow { Shadow }

const suit = rgb(0.025, 0.04, 0.075)
const trim = rgb(0.95, 0.2, 0.04)
const steel = rgb(0.75, 0.8, 0.82)
const skin = rgb(0.7, 0.38, 0.25)
const glass = rgb(0.35, 0.9, 1.1)

data Member { limb: Limb, color: Rgb }

fn member(from: Vec2, to: Vec2, from_radius: F32, to_radius: F32, color: Rgb) -> Member {
  Member { limb: Limb { from, to, from_radius, to_radius }, color }
}

// The members from far to near, in the body's own units.
fn body(kick: F32, has_torch: Bool) -> List<Member> {
  leg(kick + 3.1, 0.55) + trunk() + leg(kick, 1) + head() + arm(kick, has_torch)
}

// The kick travels down the leg and into the fin. The far leg is in the near one's shade.
fn leg(kick: F32, brightness: F32) -> List<Member> {
  hip = vec2(-1.2, 0.1)
  knee = hip - direction(sin(kick) * 0.26 - 0.14) * 3.2
  ankle = knee - direction(sin(kick - 0.9) * 0.34 + 0.26) * 3
  blade = ankle - direction(sin(kick - 1.7) * 0.45 + 0.12) * 1.9
  tip = blade - direction(sin(kick - 2.6) * 0.6) * 1.8
  [
    member(hip, knee, 0.95, 0.66, suit * brightness),
    member(knee, ankle, 0.66, 0.4, suit * brightness),
    member(ankle, blade, 0.44, 0.48, trim * brightness),
    member(blade, tip, 0.48, 0.16, trim * brightness),
  ]
}

fn trunk() -> List<Member> {
  [
    member(vec2(2.9, -1.7), vec2(4, -1.7), 0.28, 0.22, suit),
    member(vec2(-0.9, -1.55), vec2(2.5, -1.7), 0.82, 0.82, steel),
    member(vec2(-1, 0.05), vec2(2.9, -0.05), 1, 1.22, suit),
    member(vec2(-0.5, 0.35), vec2(2.4, 0.45), 0.16, 0.24, trim),
    member(vec2(0.9, -2.4), vec2(1, -0.8), 0.2, 0.2, suit),
  ]
}

fn head() -> List<Member> {
  [
    member(vec2(3.8, -0.3), vec2(5.1, -0.75), 0.55, 0.6, suit),
    member(vec2(5.1, -0.85), vec2(5.25, -0.7), 0.98, 0.98, suit),
    member(vec2(5.75, -0.6), vec2(5.65, -0.1), 0.55, 0.45, skin),
    member(vec2(4.3, -1.05), vec2(5.7, -0.95), 0.14, 0.16, trim),
    member(vec2(5.8, -0.95), vec2(6.1, -0.85), 0.42, 0.44, glass),
    member(vec2(5.95, 0.1), vec2(6.1, 0.15), 0.3, 0.3, steel * 0.4),
  ]
}

fn arm(kick: F32, has_torch: Bool) -> List<Member> {
  (elbow, hand) = (vec2(4 + sin(kick) * 0.1, 2.1), vec2(6.2, 2.3))
  var members: List<Member> = [
    member(vec2(3, 0.2), elbow, 0.62, 0.46, suit * 1.5),
    member(elbow, hand, 0.46, 0.34, suit * 1.5),
  ]
  if has_torch {
    members.push(member(hand + vec2(-0.2, 0.05), hand + vec2(1.2, 0.45), 0.28, 0.42, steel))
  }

  members.push(member(hand, hand + vec2(0.3, 0.05), 0.38, 0.38, skin))
  members
}

// The torch dangles by its strap from a spike in the rock, with its lens at the origin. It's larger
// than life, so that it can be found among the coral.
fn hung_torch() -> List<Member> {
  [
    member(vec2(-2.6, 2.2), vec2(-2.3, -3.3), 0.42, 0.34, suit),
    member(vec2(-2.3, -3.3), vec2(0, -3.8), 0.34, 0.3, suit),
    member(vec2(0, -3.8), vec2(0, -2.8), 0.2, 0.2, trim),
    member(vec2(0, -2.4), vec2(0, -0.5), 0.9, 1.45, suit),
    member(vec2(0, -2.3), vec2(0, -1.2), 0.42, 0.68, trim),
    member(vec2(-0.45, 0), vec2(0.45, 0), 0.5, 0.5, steel),
  ]
}

pub fn shadow(diver: Diver) -> Shadow {
  Shadow { at: diver.foot(), size: vec2(11, 2.6) * diver.scale(), darkness: 0.45 }
}

pub fn draw(edit pass: RenderPass, diver: Diver, has_torch: Bool, light: Light) {
  draw_members(
    edit pass,
    body(diver.kick, has_torch),
    diver.scale(),
    light,
    point => diver.place(point),
  )
}

pub fn draw_hung_torch(edit pass: RenderPass, host: Shelter, light: Light) {
  draw_members(
    edit pass,
    hung_torch(),
    host.scale(),
    light,
    point => host.hook() + point * host.scale(),
  )
}

// The members are in their own units. `place` says where in the picture each of their points goes.
fn draw_members(
  edit pass: RenderPass,
  take members: List<Member>,
  scale: F32,
  light: Light,
  place: fn(Vec2) -> Vec2,
) {
  for edit part in members {
    part.limb = Limb {
      from: place(part.limb.from),
      to: place(part.limb.to),
      from_radius: part.limb.from_radius * scale,
      to_radius: part.limb.to_radius * scale,
    }
  }

  pass.draw_quads(
    gpu.Buffer.of(members),
    :alpha,
    part => part.limb.quad(light.pixel),
    (pixel, part) => part.color_at(pixel.position_2d(), light),
  )
}

// A sheen along the top, and a little light of its own, keep the dark suit visible by night.
fn Member.color_at(self, at: Vec2, light: Light) -> Rgba {
  surface = @limb.skin_at(at)
  sheen =
    (light.palette.sun * 0.22 + rgb(0.02, 0.05, 0.09)) * smoothstep(-0.35, -1, surface.bulge.y)
  rim = 1 - smoothstep(-0.16, 0, surface.outside) * 0.7
  lit = light.shade(@color * rim, sun_on(surface.bulge) * 1.5, at, 130)
  (lit + sheen + @color * (0.2 * light.palette.night)).with_alpha(light.coverage(surface.outside))
}
