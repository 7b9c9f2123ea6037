import ./samples { canal }

test "a river that's 900 long has reaches of 300" {
  current = Current { ..canal(), length: 900.0 }
  expect [0, 1, 2].map(index => start_x(current, index)) == [0.0, 300.0, 600.0]
  expect [0, 1, 2].map(index => middle_x(current, index)) == [150.0, 450.0, 750.0]
  expect [-5.0, 299.0, 300.0, 599.0, 600.0, 905.0].map(x => index_at(current, Point(x, 0.0)))
    == [0, 0, 1, 1, 2, 2]
}
