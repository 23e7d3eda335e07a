import ../../share/outcome

test "each lesson's answer solves it" (lesson: Lesson) {
  expect outcome.solves(lesson.solved().bench, lesson.solved().layout)
}
