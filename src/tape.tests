test "a tape knows which of its samples were filled, as old ones are dropped" (
  marks: List<Bool>,
  count: u8,
) {
  var tape = Tape()
  for is_filled in marks { tape.push(0.0, 0.0, is_filled) }
  tape.keep_last(count % 8)
  for is_filled in marks { tape.push(0.0, 0.0, is_filled) }

  expected = marks.last_items(count % 8) + marks
  for index, is_filled in expected {
    expect tape.is_filled(index) == is_filled
    expect tape.count_filled(index, tape.size()) == expected[index..].count(mark => mark)
    expect tape.count_filled(0, index) == expected[..index].count(mark => mark)
  }
}
