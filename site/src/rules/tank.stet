// The things that the keeper puts in a tank: lamps, and the food that falls under them.
import json { Json }
import ./basin { Basin }
import ./lesson { Hue }
import ./steering { Lamp }
import ./swimmer { tick_seconds }
import ./vector { Vector, from_angle }

pub const glow_radius = 80.0
pub const crumb_seconds = 4.0
pub const bite_reach = 16.0

const golden_angle = 2.399963

// A crumb teaches the hue of the lamp that it fell under.
pub data Crumb { position: Vector, drift: Vector, hue: Hue, age: F64 = 0.0 }
pub Crumb is Json

pub data Tank { basin: Basin, lamps: List<Lamp>, crumbs: List<Crumb> = [] }

// The nth of some points that fill a disc evenly, like the seeds of a sunflower.
pub fn sunflower(n: Int) -> Vector { from_angle(F64(n) * golden_angle) * (F64(n) + 0.5).sqrt() }

// Scatters crumbs under every lamp that's lit.
pub fn Tank.scatter(edit self, count: Size) {
  claim identical(self, Tank { ..old self, crumbs: @crumbs })
  claim @crumbs.size == old @crumbs.size + count * @lamps.count(lamp => lamp.is_lit)
  claim identical(@crumbs[..old @crumbs.size], old @crumbs)
  claim every crumb in @crumbs[old @crumbs.size..] {
    any lamp in @lamps {
      lamp.is_lit and lamp.hue == crumb.hue and identical(lamp.position, crumb.position)
    }
  }

  for lamp in @lamps {
    if not lamp.is_lit { continue }
    for n in 0..count {
      drift = sunflower(n) * 30.0
      @crumbs.push(Crumb { position: lamp.position, drift, hue: lamp.hue })
    }
  }
}

// Crumbs spread, sink a little and dissolve.
pub fn Tank.settle(edit self) {
  claim identical(self, Tank { ..old self, crumbs: @crumbs })
  claim identical(@crumbs, (old self).settled_crumbs())

  @crumbs = @crumbs.map(crumb => crumb.drifted(@basin))
  @crumbs.retain(crumb => crumb.age < crumb_seconds)
}

fn Crumb.drifted(self, basin: Basin) -> Crumb {
  claim result.hue == @hue and identical(result.age, @age + tick_seconds)

  Crumb {
    position: basin.inside(@position + @drift * tick_seconds),
    drift: @drift * 0.9 + Vector { y: 0.5 },
    hue: @hue,
    age: @age + tick_seconds,
  }
}

pub spec fn Tank.settled_crumbs(self) -> [Crumb] {
  @crumbs.map(crumb => crumb.drifted(@basin)).filter(crumb => crumb.age < crumb_seconds)
}

// Whether a fish here could bite a crumb of this hue.
pub spec fn offers(crumbs: [Crumb], mouth: Vector, hue: Hue) -> Bool {
  any crumb in crumbs {
    crumb.hue == hue and crumb.position.distance_to(mouth) < bite_reach
  }
}

pub spec fn Tank.has_no_new_food(self, earlier: Tank) -> Bool {
  every crumb in @crumbs {
    any same in earlier.crumbs { identical(same, crumb) }
  }
}

// Removes one crumb that's within reach and wanted, and gives its hue.
pub fn Tank.take_crumb(edit self, mouth: Vector, is_wanted: fn(Hue) -> Bool) -> Hue? {
  claim identical(self, Tank { ..old self, crumbs: @crumbs })
  claim if result is some(hue) {
    is_wanted(hue) and offers(old @crumbs, mouth, hue) and @crumbs.size == old @crumbs.size - 1
  } else {
    identical(self, old self)
      and every hue: Hue { not (is_wanted(hue) and offers(@crumbs, mouth, hue)) }
  }

  claim @has_no_new_food(old self)

  found = try @crumbs.find_where(
    crumb => crumb.position.distance_to(mouth) < bite_reach and is_wanted(crumb.hue)
  )
  @crumbs.remove(found).hue
}

// Whether a fish here is in the glow of a lamp of this hue, with no food of that hue in the glow.
pub spec fn disappoints(lamps: [Lamp], crumbs: [Crumb], point: Vector, hue: Hue) -> Bool {
  steering.lamp_for(point, hue, lamps) is some(lamp)
    and lamp.position.distance_to(point) < glow_radius
    and every crumb in crumbs {
      crumb.hue != hue or not (lamp.position.distance_to(crumb.position) < glow_radius)
    }
}

pub fn Tank.is_empty_promise(self, point: Vector, hue: Hue) -> Bool {
  claim result == disappoints(@lamps, @crumbs, point, hue)

  // Keeping the lamps of a fish's color out always keeps its lesson safe.
  claim if result {
    any lamp in @lamps { lamp.is_lit and lamp.hue == hue }
  }

  lamp = steering.lamp_for(point, hue, @lamps) else return false
  is_in_glow(point, lamp)
    and not @crumbs.any(crumb => crumb.hue == hue and is_in_glow(crumb.position, lamp))
}

fn is_in_glow(point: Vector, lamp: Lamp) -> Bool { lamp.position.distance_to(point) < glow_radius }
