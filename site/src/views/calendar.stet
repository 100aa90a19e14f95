// The day, how the training stands, and the way on to tomorrow or to the parade.
import icons { Icon }
import widgets/dialog
import ../game
import ../rules/aquarium { Aquarium }
import ../rules/report { Leaders }
import ../rules/season { pupils_a_day }
import ../stage
import ./button { Button }

live can_move_on = game.can_prepare and not game.sleep_overnight.running

action start_parade(teams: List<Leaders>) {
  skip if running

  if teams.first_where(team => team.count == 0) is some(team) {
    is_sure = await dialog.confirm(
      "No fish knows the {team.hue.name} lamp",
      detail: "There's only one parade. Start it anyway?",
      accept: "Start anyway",
      decline: "Not yet",
    )
    if not is_sure { return }
  }

  game.start(:parade)
}

pub view Calendar(aquarium: Aquarium) {
  live season = aquarium.season
  live teams = aquarium.show.hues().map(hue => report.leaders(@season, hue))

  <section class="panel calendar" aria-label="The day">
    // The playbill names the built-in shows.
    if aquarium.show is :designed(design) { <p class="billing">{design.title}</p> }
    <div class="controls">
      <h2 id="panel-start" tabindex="-1">"Day {@season.day} of {@season.last_day}"</h2>
      if @season.is_last_day() {
        <Button
          id="move-on"
          class.primary={@season.pupils.count(pupil => not pupil.is_in_side_tank) == pupils_a_day}
          is_available={@can_move_on}
          on.press={start_parade(@teams)}
        >
          <Icon name={icons.party_popper}/>
          "Start the parade"
        </Button>
      } else {
        <Button id="move-on" is_available={@can_move_on} on.press={game.sleep_overnight()}>
          <Icon name={icons.moon}/>
          "End the day"
        </Button>
      }
    </div>
    <ul class="teams" aria-label="Trained fish">
      for team in @teams key team.hue { <Team aquarium={aquarium} team={team}/> }
    </ul>
  </section>
}

view Team(aquarium: Aquarium, team: Leaders) {
  <li>
    <span class="bulb" style.color={team.hue.color}></span>
    if team.count == 0 {
      <span class="muted">"No fish knows {team.hue.name}"</span>
    } else {
      <span>"{team.count} {team.hue.name}, strength {team.strength}"</span>
    }
    if team.unrewarded > 0 and not aquarium.season.is_last_day() {
      <small class="warning">"{team.unrewarded} will fade tonight"</small>
    }
    if team.count > 0 {
      <Button
        class="small"
        aria-label="Top up {team.hue.name}"
        is_available={aquarium.can_top_up(team.hue)}
        on.press={game.top_up(team.hue)}
      >
        "Top up"
      </Button>
    }
  </li>
}

// The tank goes dark for a moment between one day and the next.
pub view Night() {
  if game.sleep_overnight.running {
    season = stage.current.season
    <p class="night">
      if season.is_last_day() { "Parade day" } else { "Day {season.day}" }
    </p>
  }
}
