import ./layout { Destination, Line, child, leaf }
import ./model { Sketch, sketched_routes }
import ./runs { flatten }
import ./strides { choose }

fn to_line(line: Line) -> Entry {
  leaf(:routed(Destination { line, shortest: 0, longest: 15 }))
}

test "three levels, worked by hand" {
  // The answer changes at the key 10 01 11, and again at 11.
  (nowhere, seven, eight) = (leaf(:unmatched), to_line(7), to_line(8))
  runs = Runs { starts: [0, 0b10_01_11 << 54, 0b11 << 58], answers: [nowhere, seven, eight] }
  tables = build(runs, Strides { root: 2, middle: [2], entries: 12 })
  expect tables.root_size == 4 and tables.root_shift == 62
  expect tables.entries[..4] == [nowhere, nowhere, child(0, 2), eight]
  expect tables.entries[4..8] == [nowhere, child(4, 2), seven, seven]
  expect tables.entries[8..] == [nowhere, nowhere, nowhere, seven]
}

test "one answer for every key needs no table" {
  tables =
    build(Runs { starts: [0], answers: [to_line(3)] }, Strides { root: 0, middle: [], entries: 0 })
  expect tables == Tables { entries: [], root_size: 0, root_shift: 63, only_answer: to_line(3) }
}

// Small chunks split the tables, and leave no room to write past a run.
test "the tables are the same in chunks of any size" (sketches: List<Sketch>, chunk_bits: u8) {
  runs = flatten(sketched_routes(sketches, 6))
  strides = choose(runs.starts[1..])
  expect build(runs, strides, 1 << (chunk_bits % 10)) == build(runs, strides)
}
