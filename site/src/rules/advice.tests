import random
import ./aquarium { new_season }
import ./show { Show }
import ./vector { at }

test "the advice follows a lesson from the net to the school" {
  var aquarium = Aquarium(:duet, new_season(:duet, 1))
  expect advice(aquarium).starts_with("Click a sardine")
  expect aquarium.net(0)
  expect advice(aquarium).starts_with("Net up to 4 more.")
  aquarium.drop_pinch(aquarium.swimmers[0].position)
  _ = aquarium.tick()
  expect advice(aquarium).starts_with("They're starting to chase the lamp.")
  for _ in 0..30 { _ = aquarium.tick() }
  expect advice(aquarium).starts_with("They've learned that amber means food.")
  aquarium.choose_lesson(:rose)
  expect advice(aquarium) == "Abel knows amber, and will forget it if fed under rose."
  aquarium.release_all()
  expect advice(aquarium).starts_with("No fish knows rose yet.")
  aquarium.light_only(0)
  expect advice(aquarium).starts_with("Fish that find no food")
}

test "the advice says why a run is going wrong" {
  var aquarium = Aquarium(:duet, new_season(:duet, 1))
  aquarium.start(:rehearsal)
  expect advice(aquarium) == "No fish knows amber, so nobody is heading for lamp 1."
  aquarium.switch_lamp(1)
  expect advice(aquarium).starts_with("More than one lamp is lit.")
  aquarium.light_only(none)
  expect advice(aquarium).starts_with("Every lamp is out")
  aquarium.finish()
  expect advice(aquarium).starts_with("The biggest loss was 200 fish at hoop 1.")
}

test "after a rehearsal, the advice warns of lessons that will fade" {
  var aquarium = keeper.rehearsing(:duet, 1)
  aquarium.finish()
  expect advice(aquarium).ends_with("unless you light their lamp and drop a treat.")
  aquarium = keeper.rehearsing(:matinee, 1)
  aquarium.finish()
  expect advice(aquarium).ends_with("Rehearse again, or end the day.")
}

const keep_2_lit = "Keep lamp 2 lit until the tail of the school is through its hoop."

fn counts(aquarium: Aquarium) -> List<Int> {
  tally = aquarium.run?.tally else panic("a run has begun")
  List.filled_by(tally.hoops.size, hoop => tally.through(hoop + 1))
}

test "when the leaders go through a hoop alone, the advice stops waiting for the school" {
  set_time_limit(120s)
  var aquarium = keeper.rehearsing(:matinee, 12, boldness: 60)
  while aquarium.is_running() {
    if aquarium.ticks == 9 * 30 { expect counts(aquarium) == [200, 0, 0] }
    if aquarium.ticks == 12 * 30 { expect counts(aquarium) == [200, 5, 0] }
    if aquarium.ticks == 15 * 30 { expect advice(aquarium) == keep_2_lit }
    if aquarium.ticks >= 23 * 30 {
      expect advice(aquarium).starts_with("No more are coming through hoop 2.")
      var relit = copy aquarium
      for lamp in [0, 1] { relit.light_only(lamp) }
      expect advice(relit) == keep_2_lit
    }

    keeper.conduct(edit aquarium)
  }

  expect counts(aquarium) == [200, 5, 0]
}

fn lit_lamps(aquarium: Aquarium) -> List<Bool> { aquarium.main.lamps.map(lamp => lamp.is_lit) }

// The keeper acts every few seconds, and may do several things between two ticks.
test "whatever the keeper does, the advice waits for just ten seconds in which nobody comes" {
  set_time_limit(5m)
  (show, seed) = each((Show.matinee, 12), (Show.duet, 2), (Show.gala, 3))
  var rng = random.new(seed), aquarium = keeper.rehearsing(show, seed, boldness: 60)
  var last_news = 0, waits = 0, warnings = 0
  for now in 0..80 * 30 {
    if not aquarium.is_running() {
      aquarium.start(:rehearsal)
      last_news = now
    }

    while rng.below(if last_news == now { 3 } else { 200 }) == 0 {
      (before, lamp) = (lit_lamps(aquarium), rng.below(show.lamps().size))
      match rng.below(6) {
        0 => aquarium.switch_lamp(lamp)
        1 => aquarium.hang_lamp(lamp, at(600.0, 340.0))
        2 => aquarium.drop_treat()
        3 => aquarium.light_only(before.find(true))
        else => aquarium.light_only(lamp)
      }

      if lit_lamps(aquarium) != before { last_news = now }
    }

    (text, lit) = (advice(aquarium), lit_lamps(aquarium))
    is_overdue = lit.count(it => it) == 1 and now - last_news >= 10 * 30
    if text.starts_with("Keep lamp") {
      expect not is_overdue
      waits += 1
    } else if text.starts_with("No more are coming") {
      expect is_overdue and not keeper.has_cleared_hoop(aquarium)
      warnings += 1
    }

    earlier = counts(aquarium)
    _ = aquarium.tick()
    if lit.find(true) is some(hoop) and counts(aquarium)[hoop] > earlier[hoop] {
      last_news = now + 1
    }
  }

  expect waits > 0 and warnings > 0
}
