// A barracuda that calls on one of the schools every few days. It never catches a snapper, but it
// unsettles them.
import math { tau }
import random { Rng }
import shading { Vec2, clamp, sin, vec2 }
import ./calendar { Calendar }
import ./intruder { Intruder }
import ./school { School }
import ./seabed

const cruising_speed: F32 = 13
const visit_chance = 0.35

// Between visits it waits this far beyond the edge of the picture.
const offstage: F32 = 30

// `haunt` is the school that it's visiting today. The rest is as for a Snapper.
pub data Barracuda {
  haunt: Int? = none,
  at: Vec2 = vec2(-offstage, 30),
  velocity: Vec2 = Vec2.zero(),
  facing: F32 = 1,
  stroke: F32 = 0,
}

// The larger a school is, the likelier it is to be chosen. The first visit is fixed, so that nobody
// has to wait long to see it.
pub fn Barracuda.plan_day(edit self, day: Int, residents: [Size], edit rng: Rng) {
  if day == 2 {
    @haunt = 1
    return
  }

  @haunt = if rng.chance(visit_chance) { rng.weighted(residents.map(n => F64(n))) } else { none }
}

pub fn Barracuda.swim(edit self, schools: [School], calendar: Calendar, seconds: F32) {
  offset = @goal(schools, calendar.hour) - @at
  wanted = offset.normalize_or_zero() * min(offset.length(), cruising_speed)
  @velocity = @velocity.mix(wanted, min(seconds * 1.5, 1))
  @at += @velocity * seconds
  @facing = clamp(@facing + shading.sign(@velocity.x) * seconds * 2.5, -1, 1)
  @stroke = shading.modulo(@stroke + (2 + @velocity.length() * 0.4) * seconds, tau)
}

// It prowls to and fro through the school for a while around noon.
fn Barracuda.goal(self, schools: [School], hour: F32) -> Vec2 {
  if @haunt is some(id) and 0.15 < hour < 0.35 {
    school = schools[id]
    return school.center()
      + vec2(sin(hour * 42) * (school.size.x + 9), sin(hour * 70) * school.size.y * 0.5)
  }

  vec2(if @at.x < seabed.width / 2 { -offstage } else { seabed.width + offstage }, 26)
}

pub fn Barracuda.scale(self) -> F32 { seabed.scale_at(max(@at.y + 13, 50)) }

pub fn Barracuda.intruder(self) -> Intruder {
  Intruder { at: @at, berth: vec2(13, 4.5) * @scale() }
}
