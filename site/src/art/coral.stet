// Paints the parts of a reef, as far as they've grown.
import gpu
import graphics { RenderPass }
import shading { Quad, Rgb, Rgba, Vec2, mix, noise, rgb, saturate, sin, smoothstep, vec2 }
import ../life/habitat { Habitat }
import ../rules/nutrients { ShelterId }
import ./light { Light }
import ./limb { Limb, sun_on }
import ./reef { Part }

// Where a reef stands in the picture, and how far it has grown.
pub data Stand { at: Vec2, scale: F32, growth: F32 }

pub fn Stand.new(habitat: Habitat, id: ShelterId) -> Stand {
  place = habitat.shelters[id]
  Stand { at: place.at, scale: place.scale(), growth: reef.growth_of(habitat.coral(id)) }
}

pub fn draw(edit pass: RenderPass, parts: gpu.Buffer<Part>, stand: Stand, light: Light) {
  pass.draw_quads(
    parts,
    :alpha,
    part => stand.quad(part, light),
    (pixel, part) => stand.color_at(part, pixel.position_2d(), light),
  )
}

// The part's limb in the picture. It has no size until its time comes.
fn Stand.limb_of(self, part: Part, time: F32) -> Limb {
  (age, piece) = (part.age(@growth), part.piece)
  progress = saturate((age - piece.begins) / (piece.ends - piece.begins))
  size = @scale * mix(0.55, 1, age)
  girth =
    size * (if piece.shape == :branch { smoothstep(0, 0.15, progress) } else { progress.sqrt() })
  lean = part.sway * sin(time * 0.9 - (@at.x + part.root.x) * 0.07) * 0.1
  root = @at + part.root * @scale
  Limb {
    from: root + leaning(piece.limb.from, lean) * size,
    to: root + leaning(piece.limb.from.mix(piece.limb.to, progress), lean) * size,
    from_radius: piece.limb.from_radius * girth,
    to_radius: piece.limb.to_radius * girth,
  }
}

fn leaning(at: Vec2, lean: F32) -> Vec2 { vec2(at.x - at.y * lean, at.y) }

fn Stand.quad(self, part: Part, light: Light) -> Quad {
  limb = @limb_of(part, light.time)
  if limb.from_radius == 0 { return Quad.square(limb.from, 0) }
  if part.piece.shape == :branch { return limb.quad(light.pixel + 0.06) }
  Quad.rectangle(limb.from, vec2(limb.from_radius, limb.to_radius) * 2.4, 0)
}

// `glow` is how brightly it fluoresces by night.
data Surface { color: Rgb, sun: F32, outside: F32, glow: F32 = 0 }

fn Stand.color_at(self, part: Part, at: Vec2, light: Light) -> Rgba? {
  limb = @limb_of(part, light.time)
  offset = (at - limb.from) / vec2(limb.from_radius, limb.to_radius)
  surface = match part.piece.shape {
    :branch => branch_at(part, limb, at, part.age(@growth))
    :stone => stone_at(part, limb, at, offset)
    :dome => dome_at(part, limb, offset)
    :plate => plate_at(part, limb, offset)
  }

  coverage = light.coverage(surface.outside)
  if coverage == 0 { return none }

  foot_y = @at.y + part.root.y * @scale
  pulse = 0.7 + sin(light.time * 0.8 + part.born) * 0.3
  glow = part.color * (surface.glow * pulse * light.palette.night)
  (light.shade(surface.color, surface.sun * light.dapple(at) * 1.7, at, foot_y) + glow).with_alpha(
    coverage
  )
}

// A branch is dark in the thicket's depths, and pale at the tip where it's growing.
fn branch_at(part: Part, limb: Limb, at: Vec2, age: F32) -> Surface {
  skin = limb.skin_at(at)
  youth = mix(part.piece.begins, min(part.piece.ends, age), skin.along) / max(age, 0.01)
  tip = smoothstep(0.8, 1.05, youth)
  polyps = noise(at * 4.5)
  Surface {
    color: part.color.mix(rgb(1, 0.85, 0.85), tip * 0.4)
      * (0.1 + youth * youth * 0.7 + polyps * 0.2),
    sun: sun_on(skin.bulge),
    outside: skin.outside - (polyps - 0.5) * limb.to_radius * 0.3,
    glow: 0.05 + tip.powi(3) * 0.8,
  }
}

// The near half of the outline is where the lump meets the sand, which is seen at a slant.
fn mound(offset: Vec2) -> F32 { vec2(offset.x, max(-offset.y, offset.y * 2.8)).length() - 1 }

fn stone_at(part: Part, limb: Limb, at: Vec2, offset: Vec2) -> Surface {
  (lumps, pits) = (noise(at * 0.8), noise(at * 2.6))
  crust = smoothstep(0.55, 0.7, noise(at * 1.1 + 9) * 0.7 + pits * 0.3)
  Surface {
    color: part.color.mix(rgb(0.4, 0.17, 0.3), crust * 0.8) * (
      0.12 + smoothstep(0.15, 0.4, pits) * 0.2 + noise(at * 7) * 0.2
        + saturate(0.2 - offset.y) * 0.6
    ),
    sun: sun_on(offset * 0.9 + (lumps - noise(at * 0.8 + 0.3)) * 0.9),
    outside: (mound(offset) + (lumps - 0.5) * 0.3 + (pits - 0.5) * 0.08) * limb.to_radius,
  }
}

fn dome_at(part: Part, limb: Limb, offset: Vec2) -> Surface {
  wrapped = offset * (1 + offset.length_squared() * 0.35)
  ridges = smoothstep(-0.7, 0.5, sin(noise(wrapped * 2.1 + part.born) * 24))
  Surface {
    color: part.color * (0.25 + ridges * 0.5) * smoothstep(0.7, -0.3, offset.y),
    sun: sun_on(offset),
    outside: mound(offset) * limb.to_radius,
    glow: (1 - ridges) * 0.3,
  }
}

fn plate_at(part: Part, limb: Limb, offset: Vec2) -> Surface {
  bearing = offset.y.atan2(offset.x + 0.0001)
  reach = offset.length() + sin(bearing * 7 + limb.from.x) * 0.05 + sin(bearing * 19) * 0.02
  rim = smoothstep(0.72, 0.95, reach)
  Surface {
    color: part.color.mix(shading.white, rim * 0.4)
      * (0.15 + reach * 0.5 + sin(bearing * 36) * 0.04),
    sun: 0.75 + offset.y * 0.2,
    outside: (reach - 1) * limb.to_radius,
    glow: rim * 0.5,
  }
}
