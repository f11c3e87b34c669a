import ./samples { minute, minutes }

test "a span is divided only at moments inside it, each later than the last" {
  cuts = [-1, 0, 3, 3, 2, 7, 9, 10].map(minute)
  expect minutes(0, 9).split_at(cuts) == [minutes(0, 3), minutes(3, 7), minutes(7, 9)]
  expect minutes(8, none).split_at(cuts) == [minutes(8, 9), minutes(9, 10), minutes(10, none)]
  expect minutes(3, 3).split_at(cuts) == [minutes(3, 3)]
}
