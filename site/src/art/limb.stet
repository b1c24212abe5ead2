// A rounded, tapering rod. Coral branches and the diver's body are made of them.
import shading { Quad, Vec2, mix, saturate, sqrt, vec2 }

pub data Limb { from: Vec2, to: Vec2, from_radius: F32, to_radius: F32 }

// What a pixel finds of a limb. `outside` is its distance from the outline, which is negative
// inside it. `along` runs from 0.0 to 1.0 down the limb, and `bulge` from zero on its axis to a
// unit vector at its outline.
pub data Skin { outside: F32, along: F32, bulge: Vec2 }

pub fn Limb.quad(self, margin: F32) -> Quad {
  Quad.stroke(@from, @to + vec2(0.001, 0), max(@from_radius, @to_radius) + margin)
}

pub fn Limb.skin_at(self, at: Vec2) -> Skin {
  axis = @to - @from
  along = saturate((at - @from).dot(axis) / max(axis.length_squared(), 0.000001))
  offset = at - @from.mix(@to, along)
  radius = max(mix(@from_radius, @to_radius, along), 0.001)
  Skin { outside: offset.length() - radius, along, bulge: offset / radius }
}

// How much of the sun a rounded surface catches. It shines from above, and a little in front.
pub fn sun_on(bulge: Vec2) -> F32 {
  toward_viewer = sqrt(max(1 - bulge.length_squared(), 0))
  saturate(0.15 + toward_viewer * 0.55 - bulge.y * 0.6 - bulge.x * 0.3)
}
