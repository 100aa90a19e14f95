// The designer's side panel: the selected lamp, and the rest of the show.
import icons { Icon }
import widgets/menus
import ../designer
import ../logbook
import ../rules/course { fewest_seconds, most_days, most_seconds }
import ../rules/draft { describe }
import ../rules/lesson { Hue }
import ../rules/shelf { Refusal, most_designs }
import ../rules/show { Show, built_in_shows, longest_title }
import ../rules/vector { Vector, at }
import ./button { Button }
import ./drawing_board { steer }

live can_save = designer.faults.is_empty()
live shows = built_in_shows + logbook.shelf.designs().map(design => Show.designed(design))

fn explain(refusal: Refusal) -> Text {
  match refusal {
    :unsound => "Mend the course first."
    :blank_title => "Give the show a title."
    :long_title => "A title has at most {longest_title} characters."
    :title_taken(other) => "There's already a show called {other}."
    :full => "This browser keeps up to {most_designs} designs. Delete one from Your shows first."
    :would_clear(_) => "That would clear this show's best."
  }
}

pub view DesignForm() {
  <SelectedLamp/>
  <form
    class="panel design"
    aria-label="The show"
    novalidate
    on.submit={if @can_save { designer.save() }}
  >
    <div class="controls">
      <h2 class="grow">
        if designer.editing is none { "A new show" } else { "Edit your show" }
      </h2>
      <menus.Menu class="small">
        view label() { "Copy a show" }
        for show in @shows key show.title() {
          <menus.MenuItem on.click={designer.start_from(show)}>{show.title()}</menus.MenuItem>
        }
      </menus.Menu>
    </div>
    <label>
      "Title"
      <input autocomplete="off" value={designer.draft.title} on.input={designer.set_title(value)}/>
    </label>
    <div class="controls">
      <label class="grow">
        "Days"
        <input
          type="number"
          min="1"
          max={most_days}
          value={designer.draft.days}
          on.input={designer.set_days(value)}
        />
      </label>
      <label class="grow">
        "Seconds"
        <input
          type="number"
          min={fewest_seconds}
          max={most_seconds}
          value={designer.draft.seconds}
          on.input={designer.set_seconds(value)}
        />
      </label>
    </div>
    if designer.refusal is some(refusal) {
      <p class="danger" role="alert">{explain(refusal)}</p>
    }
    <div class="controls">
      <Button type="submit" class="primary grow" is_available={@can_save}>"Save"</Button>
      <button type="button" class="grow" on.click={designer.leave()}>"Leave the designer"</button>
    </div>
    <ul class="faults danger" aria-label="What's wrong">
      for i, fault in designer.faults key i { <li>{describe(fault)}</li> }
    </ul>
  </form>
}

view SelectedLamp() {
  live lamp = designer.draft.lamps.get(try designer.selected)

  // allow(a11y): this hears the arrow keys on the buttons that are inside it.
  <section class="panel design" aria-label="The selected lamp" on.keydown={steer(event, none)}>
    <h2 id="place" aria-live="polite">
      if designer.selected is some(index) and @lamp is some(shown) {
        "Lamp {index + 1} is at ({shown.x}, {shown.y})"
      } else {
        "There are no lamps"
      }
    </h2>
    <div class="segmented" role="group" aria-label="Color">
      for hue in Hue.all {
        <Button
          class="small grow"
          aria-pressed={@lamp?.hue == hue}
          is_available={@lamp is not none}
          on.press={designer.recolor_lamp(hue)}
        >
          <span class="bulb" style.color={hue.color}></span>
          {hue.label}
        </Button>
      }
    </div>
    <div class="controls">
      <Nudge way="left" direction={at(-1.0, 0.0)}><Icon name={icons.arrow_left}/></Nudge>
      <Nudge way="up" direction={at(0.0, -1.0)}><Icon name={icons.arrow_up}/></Nudge>
      <Nudge way="down" direction={at(0.0, 1.0)}><Icon name={icons.arrow_down}/></Nudge>
      <Nudge way="right" direction={at(1.0, 0.0)}><Icon name={icons.arrow_right}/></Nudge>
      <Button class="grow" is_available={@lamp is not none} on.press={designer.remove_lamp()}>
        "Remove"
      </Button>
    </div>
  </section>
}

// A finger can't drag a lamp by as little as one step of the grid.
view Nudge(way: Str, direction: Vector, children: view()) {
  <Button
    class="icon"
    aria-label="Move it {way}"
    is_available={designer.selected is not none}
    on.press={designer.nudge_lamp(direction)}
  >
    children()
  </Button>
}
