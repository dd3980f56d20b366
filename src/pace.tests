test "a lesson gets to a point just when it starts from where it has to" {
  course = Course { ends: [1, 8, 11, 12, 24], shortest_part: Minutes(each(1..7)) }
  for free in 0..14 {
    for goal in 0..=24 {
      for taught in 0..=24 {
        expect (course.after_lesson(taught, free) >= goal)
          == (taught >= course.before_lesson(goal, free))
      }
    }
  }
}
