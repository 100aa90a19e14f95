import ../rules/lesson { Lesson }

// A lesson's strength, as a bar in the color of its lamp.
pub view Meter(lesson: Lesson?) {
  <span class="meter">
    <span class="track">
      if lesson is some(known) {
        <span style.width="{known.strength}%" style.background-color={known.hue.color}></span>
      }
    </span>
    <span class="reading">
      if lesson is some(known) { "{known.hue.label} {known.strength}" } else { "Untrained" }
    </span>
  </span>
}
