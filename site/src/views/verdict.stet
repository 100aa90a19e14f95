// The final tally, once the parade has ended.
import ../logbook
import ../rules/report
import ../rules/sardine { school_size }
import ../rules/show { Show, built_in_shows }
import ../rules/tally { Tally }
import ../session { Unrecorded }
import ./stars { Stars }

table headline(total: Int) -> Str {
  200  => "Every last sardine"
  else => ["The school had other plans", "A ragged procession", "A fine parade", "One silver ribbon"][report.stars(total)]
}

fn explain(reason: Unrecorded) -> Str {
  match reason {
    :mismatch(:changed) => "the course has changed"
    :mismatch(:deleted) => "the show has been deleted"
    :no_room => "the browser has no room for it"
  }
}

pub view Verdict(show: Show, tally: Tally) {
  live total = tally.total()

  <section
    id="panel-start"
    class="panel verdict"
    aria-label="The final tally"
    tabindex="-1"
    autofocus
  >
    <Stars total={@total}/>
    <h2>{headline(@total)}</h2>
    <p><b>"{@total} of {school_size}"</b>" passed every hoop in order."</p>
    if session.unrecorded is some(reason) {
      <p class="warning">"This tally wasn't recorded, because {explain(reason)}."</p>
    }
    <ol class="funnel">
      for i, lamp in show.lamps() key i {
        through = tally.through(i + 1)
        <li>
          <span>"Hoop {i + 1}"</span>
          <span class="track">
            <span
              style.width="{through * 100 / school_size}%"
              style.background-color={lamp.hue.color}
            ></span>
          </span>
          <b>"{through}"</b>
        </li>
      }
    </ol>
    if report.star_totals.first_where(needed => needed > @total) is some(needed) {
      <p class="muted">"The next star takes {needed}."</p>
    }
    <div class="controls">
      if logbook.shelf.current(show) is some(latest) {
        <button class="grow" on.click={session.choose_show(latest)}>"Play again"</button>
      }
      if built_in_shows.find(show) is some(index) and built_in_shows.get(index + 1) is some(next) {
        <button class="primary grow" on.click={session.choose_show(next)}>
          "On to the {next.title()}"
        </button>
      }
    </div>
  </section>
}
