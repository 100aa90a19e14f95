import ../rules/run { Run }
import ../rules/sardine { school_size }

pub view Scoreboard(run: Run) {
  <dl class="scoreboard">
    if not run.is_over() {
      <div class.urgent={run.seconds_left() <= 10}>
        <dt>"Time"</dt>
        <dd id="clock">"{run.seconds_left()} s"</dd>
      </div>
    }
    <div>
      <dt>
        if run.occasion == :parade { "Parade" } else { "Rehearsal" }
      </dt>
      <dd id="total">"{run.tally.total()}"<small>" of {school_size}"</small></dd>
    </div>
  </dl>
}
