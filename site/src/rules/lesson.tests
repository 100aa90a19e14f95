test "five bites teach a lesson in full, and a sixth adds nothing" {
  var lesson: Lesson? = none
  var strengths = List<Int>()
  for _ in 0..6 {
    lesson = after_bite(lesson, :rose)
    strengths.push(strength_for(lesson, :rose))
  }

  expect strengths == [20, 40, 60, 80, 100, 100]
  expect strength_for(lesson, :amber) == 0
}

test "a new hue starts from the beginning" {
  expect after_bite(Lesson { hue: :amber, strength: 90 }, :mint)
    == Lesson { hue: :mint, strength: 20 }
}

test "a lesson that fades to nothing is forgotten" {
  lesson = Lesson { hue: :mint, strength: 30 }
  expect after_fading(lesson, 29) == Lesson { hue: :mint, strength: 1 }
  expect after_fading(lesson, 30) is none
  expect after_fading(none, 1) is none
}
