import ../logbook
import ../session
import ../stage

pub view Welcome() {
  <section class="panel welcome">
    <h2>"Two hundred sardines. Time to teach five."</h2>
    <p>
      "The crowd expects the whole school to parade through the hoops. Luckily, a sardine will follow anyone who seems to know the way."
    </p>
    <ol>
      <li><b>"Choose"</b>" five pupils a day."</li>
      <li><b>"Teach"</b>" them that light means food."</li>
      <li><b>"Light"</b>" the route, one lamp at a time."</li>
    </ol>
    if not stage.offers_parade {
      <p class="muted">"In this school, only the ten colored fish have had a lesson."</p>
    }
    if logbook.bookmark is some(saved) {
      <button id="panel-start" class="primary" on.click={session.resume()}>
        if saved.parade is none {
          "Continue the {saved.show.title()}, day {saved.season.day}"
        } else {
          "Continue the {saved.show.title()} parade"
        }
      </button>
    } else {
      <button id="panel-start" class="primary" on.click={session.choose_show(:matinee)}>
        "Start teaching"
      </button>
    }
  </section>
}
