// One sentence or two on what to do next.
import ./aquarium { Aquarium }
import ./keeper
import ./lesson { Hue }
import ./names { name_of }
import ./report
import ./run { Run }
import ./swimmer { ticks_a_second }

// How long it's worth waiting at a hoop that nobody comes through.
const patience_ticks = 10 * ticks_a_second

pub fn advice(aquarium: Aquarium) -> Text {
  if aquarium.is_running() { return while_running(aquarium) }
  if aquarium.has_paraded() { return "The parade is over." }
  if not aquarium.netted().is_empty() { return while_teaching(aquarium) }
  if aquarium.main.lamps.any(lamp => lamp.is_lit and is_known(aquarium, lamp.hue)) {
    remedy = if aquarium.can_treat() {
      "Drop a treat as they arrive, or put it out."
    } else {
      "Put it out."
    }

    return "Fish that find no food at their lamp slowly forget it. {remedy}"
  }

  run = aquarium.run else return between_lessons(aquarium)
  "{review(run)} {after_rehearsal(aquarium)}"
}

fn is_known(aquarium: Aquarium, hue: Hue) -> Bool { report.leaders(aquarium.season, hue).count > 0 }

fn while_running(aquarium: Aquarium) -> Text {
  lamps = aquarium.main.lamps
  lit = lamps.find_where(lamp => lamp.is_lit) else return "Every lamp is out, so nobody is leading."
  if lamps.count(lamp => lamp.is_lit) > 1 {
    return "More than one lamp is lit. The school may split between them."
  }

  if keeper.has_cleared_hoop(aquarium) {
    next = keeper.next_lamp(aquarium)
      else return "That's the last hoop. Wait for any stragglers, and then finish."
    return "They're through. Light lamp {next + 1} now!"
  }

  hue = lamps[lit].hue
  if not is_known(aquarium, hue) {
    return "No fish knows {hue.name}, so nobody is heading for lamp {lit + 1}."
  }

  if aquarium.quiet_ticks >= patience_ticks {
    return "No more are coming through hoop {lit + 1}. You could try another lamp."
  }

  "Keep lamp {lit + 1} lit until the tail of the school is through its hoop."
}

fn while_teaching(aquarium: Aquarium) -> Text {
  (season, hue) = (aquarium.season, aquarium.lesson_lamp().hue)
  for id in aquarium.netted() {
    if season.sardines[id].lesson is some(known) and known.hue != hue {
      return "{name_of(id)} knows {known.hue.name}, and will forget it if fed under {hue.name}."
    }
  }

  if not aquarium.netted().any(id => season.has_appetite(id, hue)) {
    return "They've learned that {hue.name} means food. Return them to the school."
  }

  if aquarium.netted().any(id => season.was_taught(id)) {
    return "They're starting to chase the lamp. Keep feeding until every bar is full."
  }

  places = season.free_places()
  lead_in = if places > 0 { "Net up to {places} more. Then click" } else { "Click" }
  "{lead_in} in the side tank, to drop food in their path under the {hue.name} lamp."
}

fn review(run: Run) -> Text {
  loss = report.worst_loss(run.tally) else return "Every sardine came home."
  "The biggest loss was {loss.count} fish at hoop {loss.hoop}."
}

fn after_rehearsal(aquarium: Aquarium) -> Text {
  season = aquarium.season
  if season.free_places() > 0 { return "There's still time to teach more fish today." }
  if season.is_last_day() { return "Rehearse again, or start the parade." }
  is_fading = aquarium.show.hues().any(hue => report.leaders(season, hue).unrewarded > 0)
  if is_fading and season.treats > 0 {
    "Some lessons will fade tonight, unless you light their lamp and drop a treat."
  } else {
    "Rehearse again, or end the day."
  }
}

fn between_lessons(aquarium: Aquarium) -> Text {
  season = aquarium.season
  if season.free_places() == 0 {
    return "That's today's five. Rehearse, and see whether the school will follow them."
  }

  if not aquarium.show.hues().any(hue => is_known(aquarium, hue)) {
    return "Click a sardine to net it. Bold ones lead well, but can leave the school behind."
  }

  if aquarium.show.hues().first_where(hue => not is_known(aquarium, hue)) is some(hue) {
    return "No fish knows {hue.name} yet. Net some pupils, and choose {hue.label} under the side tank."
  }

  places = season.free_places()
  "There's time for {places.with_noun("more pupil", "more pupils")} today. More leaders hold the school better."
}
