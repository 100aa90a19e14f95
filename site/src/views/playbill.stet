// The three built-in shows, each with the stars of its best parade.
import ../game
import ../logbook
import ../rules/show { Show, built_in_shows }
import ../session
import ./stars { Stars }

pub fn summary(show: Show) -> Text {
  colors = show.hues().size.with_noun("color", "colors")
  best = logbook.best(show).map(total => " Your best is {total}.") else ""
  "{show.lamps().size} hoops, {colors}, {show.days().with_noun("day", "days")}.{best}"
}

pub view Playbill() {
  <nav class="playbill" aria-label="Shows">
    for show in built_in_shows key show.title() {
      <button
        class="ghost"
        aria-current={if game.show == show { "true" } else { "false" }}
        data-tip={summary(show)}
        on.click={session.choose_show(show)}
      >
        {show.title()}
        <Stars total={logbook.best(show) else 0}/>
      </button>
    }
  </nav>
}
