import icons { Icon }
import ../rules/report

pub view Stars(total: Int) {
  live earned = report.stars(total)

  <span class="stars" role="img" aria-label={@earned.with_noun("star", "stars")}>
    for n in 0..3 {
      <span class.earned={n < @earned}><Icon name={icons.star}/></span>
    }
  </span>
}
