// The big tank's lamps, and the treats that fall under them.
part of aquarium

// The big tank's lamp that's nearest to a point, if any is within reach.
pub fn Aquarium.lamp_near(self, point: Vector, reach: F64) -> Int? {
  claim (result is none) == not @main.lamps.any(lamp => lamp.position.distance_to(point) < reach)
  claim if result is some(index) {
    0 <= index < @main.lamps.size
      and @main.lamps[index].position.distance_to(point) < reach
      and every lamp in @main.lamps {
        not (lamp.position.distance_to(point) < @main.lamps[index].position.distance_to(point))
      }
  }

  List
    .filled_by(@main.lamps.size, index => Int(index))
    .filter(index => @main.lamps[index].position.distance_to(point) < reach)
    .min_by(index => @main.lamps[index].position.distance_to(point).ordered_bits())
}

// Every lamp is lit and put out here, since any such change ends the quiet spell.
fn Aquarium.set_lit(edit self, index: Int, is_lit: Bool) {
  if @main.lamps[index].is_lit == is_lit { return }
  @main.lamps[index].is_lit = is_lit
  @quiet_ticks = 0
}

pub fn Aquarium.switch_lamp(edit self, index: Int) {
  if @main.lamps.get(index)?.is_lit is some(is_lit) { @set_lit(index, not is_lit) }
}

// Lights one lamp and puts out the rest, or with none puts them all out.
pub fn Aquarium.light_only(edit self, index: Int?) {
  claim identical(self, Aquarium {
    ..old self,
    main: Tank { ..old @main, lamps: @main.lamps },
    quiet_ticks: @quiet_ticks,
  })

  claim @main.lamps.size == old @main.lamps.size
  claim every i, lamp in @main.lamps {
    identical(lamp, Lamp { ..old @main.lamps[i], is_lit: index == some(i) })
  }

  for i in 0..@main.lamps.size { @set_lit(i, index == i) }
}

// Hangs a lamp as near to a point as its cord and the glass allow.
pub fn Aquarium.hang_lamp(edit self, index: Int, point: Vector) {
  home = @show.lamps().get(index)?.position else return
  reach = min(home.distance_to(point), cord_length)
  @main.lamps[index].position =
    @main.basin.inside(home + (point - home).unit() * reach, margin: 40.0)
}

pub fn Aquarium.can_treat(self) -> Bool {
  @season.treats > 0 and @main.lamps.any(lamp => lamp.is_lit)
}

pub fn Aquarium.drop_treat(edit self) {
  // It costs one of the day's treats, and each lamp that's lit gets a full helping.
  claim if old (@season.treats > 0 and @main.lamps.any(lamp => lamp.is_lit)) {
    @season.treats == old @season.treats - 1
      and identical(@side, old @side)
      and @main.crumbs.size
        == old @main.crumbs.size + crumbs_in_a_treat * @main.lamps.count(lamp => lamp.is_lit)
      and identical(@main.crumbs[..old @main.crumbs.size], old @main.crumbs)
  } else {
    identical(self, old self)
  }

  if @can_treat() and @season.take_treat() { @main.scatter(crumbs_in_a_treat) }
}
