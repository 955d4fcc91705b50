test "a stretch unpacks to the answers that it was made from" (answers: List<Sighting?>) {
  (spots, marks) = spots_and_marks(answers)
  expect Stretch(spots, marks).unpack() == answers
}
