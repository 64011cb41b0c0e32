import ./layout { answer, child }

test "three levels, worked by hand" {
  // The answer changes at the key 10 01 11, and again at 11.
  (nowhere, seven, eight) = (answer(none), answer(7), answer(8))
  runs = Runs { starts: [0, 0b10_01_11 << 54, 0b11 << 58], answers: [nowhere, seven, eight] }
  tables = build(runs, Strides { root: 2, middle: [2], entries: 12 })
  expect tables.root_shift == 62
  expect tables.root == [nowhere, nowhere, child(0, 2), eight]
  expect tables.below[..4] == [nowhere, child(4, 2), seven, seven]
  expect tables.below[4..] == [nowhere, nowhere, nowhere, seven]
}

test "one answer for every key needs no table" {
  tables =
    build(Runs { starts: [0], answers: [answer(3)] }, Strides { root: 0, middle: [], entries: 0 })
  expect tables == Tables { root: [], root_shift: 63, below: [], only_answer: answer(3) }
}
