import widgets/shortcuts
import ../keys
import ../rules/course { fewest_lamps, glass_gap, hoop_gap, lamp_gap, most_lamps }
import ../rules/lesson { gain_per_bite }
import ../rules/report { star_totals }
import ../rules/season { nightly_loss }
import ../rules/shelf { most_designs }
import ./overlay_dialog { OverlayDialog }

pub view Help() {
  <OverlayDialog class="help" title="How to play">
    <dl class="topics">
      <dt>"Choose"</dt>
      <dd>
        "Click a fish to net it, up to five a day. Bold fish pull hard for their lamp, and may leave the school behind. Shy ones stay close, but seldom turn it."
      </dd>
      <dt>"Teach"</dt>
      <dd>
        "Click in the side tank to drop food under its lamp. Each bite adds {gain_per_bite} to the lesson, up to 100. A fish remembers one color at a time."
      </dd>
      <dt>"Reward"</dt>
      <dd>
        "A fish that has had no food all day loses {nightly_loss} overnight, and one that waits at an empty lamp loses 1 a second. A treat feeds the trained fish at each lit lamp."
      </dd>
      <dt>"Top up"</dt>
      <dd>
        "Top up nets a color's fish that are under 100 or haven't been fed today, returns any others, and turns the side tank's lamp to that color. Then feed them as usual. They count among the day's five, and any that will fade tonight come first."
      </dd>
      <dt>"Light"</dt>
      <dd>
        "Trained fish head for the nearest lit lamp of their color, and the rest only follow their neighbors. Change lamps too soon, and the tail cuts the corner. To change the line that they take, drag a lamp, or press the arrow keys on its button."
      </dd>
      <dt>"Parade"</dt>
      <dd>
        "There's one parade, on the last day. A sardine counts once it has passed every hoop in order, the way that the arrows point. The stars take {star_totals[0]}, {star_totals[1]} and {star_totals[2]}."
      </dd>
      <dt>"Design"</dt>
      <dd>
        "Design a show starts from a copy of any show. Add, drag, recolor or remove lamps, or move one with the arrow keys, and its hoop follows. It needs {fewest_lamps} to {most_lamps} lamps, each {glass_gap} from the glass and {lamp_gap} from the one before, and its hoops {hoop_gap} apart."
      </dd>
      <dt>"Share"</dt>
      <dd>
        "Your shows keeps up to {most_designs} designs, each with a link that opens it in anyone's designer. Changing a course clears its best, and a season that began on the old one isn't recorded."
      </dd>
    </dl>
    <shortcuts.Sheet commands={keys.commands}/>
  </OverlayDialog>
}
