fn picked_by(patients: u32, caregivers: u32, clinicians: u32) -> Headcount {
  Headcount { patients, caregivers, clinicians }
}

test "three of four clinicians outweigh seventy of a hundred patients" {
  support = [picked_by(70, 0, 0), picked_by(0, 0, 3), picked_by(40, 0, 2)]
  expect top_ten(support, picked_by(100, 0, 4)) == [2, 1, 0]
}

test "a group's first choice takes the tenth place from a question with a higher score" {
  support = List.filled(11, picked_by(4, 4, 0)) + [picked_by(0, 0, 2)]
  expect top_ten(support, picked_by(10, 10, 10)) == [0, 1, 2, 3, 4, 5, 6, 7, 8, 11]
}

test "a group in which nobody voted gets no place" {
  support = [picked_by(0, 0, 0)] + List.filled(10, picked_by(1, 1, 0))
  expect top_ten(support, picked_by(3, 3, 0)) == [1, 2, 3, 4, 5, 6, 7, 8, 9, 10]
}

test "of a group's two leading questions, only the older is sure of a place" {
  support = List.filled(10, picked_by(5, 0, 0)) + List.filled(2, picked_by(0, 0, 1))
  expect top_ten(support, picked_by(10, 0, 10)) == [0, 1, 2, 3, 4, 5, 6, 7, 8, 10]
}

// In floating point, 0.1 + 0.2 is more than 0.3.
test "a tie is exact, and so is a lead that rounding would hide" {
  expect top_ten([picked_by(3, 0, 0), picked_by(1, 2, 0)], picked_by(10, 10, 0)) == [0, 1]
  expect top_ten([picked_by(333, 0, 0), picked_by(0, 1, 0)], picked_by(1_000, 3, 0)) == [1, 0]
}

test "no questions, no voters and the largest groups are all counted" {
  expect top_ten([], picked_by(0, 0, 0)).is_empty()
  expect top_ten(List.filled(2, picked_by(0, 0, 0)), picked_by(0, 0, 0)) == [0, 1]
  most = u32.max_value()
  expect top_ten(
    [picked_by(most, most, most - 1), picked_by(most, most, most)],
    picked_by(most, most, most),
  ) == [1, 0]
}

type Few = u32 where it <= 4

test "a group gains nothing by bringing more members who vote the same way" (
  votes: [(Few, Few, Few); 14],
  times: u8,
) {
  copies = u32(times) + 1
  support = votes.map(((a, b, c)) => picked_by(a, b, c))
  crowded = votes.map(((a, b, c)) => picked_by(a * copies, b, c))
  expect top_ten(crowded, picked_by(7 * copies, 5, 4)) == top_ten(support, picked_by(7, 5, 4))
}
