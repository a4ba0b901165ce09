const band = Band { center: 10.0, reach: 1.0 }

// The next sample and the time of a rise's crossing, which its mirror image has to share.
fn timed(rise: [F64]) -> (Int, F64) {
  found = crossing(rise, band, :rise)
  expect crossing(rise.map(sample => 20.0 - sample), band, :fall) == found
  (found.next, found.time())
}

test "a steady passage crosses where it meets the center, and not where it leaves the band" {
  expect timed([8.0, 16.0]) == (1, 0.25)
  expect timed([8.0, 9.5, 10.5, 10.75, 11.5]) == (2, 1.5)
  expect timed([8.0, 10.0, 18.0]) == (2, 1.0)
}

test "any other passage is timed by the edges alone" {
  inside = each(9.0, 10.0, 10.5, 11.0)
  expect timed([8.0, 10.0, inside, 10.0, 12.0]) == (3, 2.0)
  expect timed([8.0, 10.0, inside, 10.0, 14.0]) == (2, 1.875)
  expect timed([6.0, 10.0, inside, 10.0, 12.0]) == (3, 2.125)
  expect timed([8.0, 10.0, inside, 9.0, 10.0, 14.0]) == (3, 2.375)
}

test "a passage may rest on an edge" {
  expect timed([8.0, 9.0, 9.0, 13.0]) == (2, 1.75)
  expect timed([7.0, 11.0, 11.0, 12.0]) == (2, 1.25)
}
