test "entries, worked by hand" {
  expect leaf(:routed(Destination { line: 0, shortest: 0, longest: 0 })) == 0x8000_0000
  expect leaf(:routed(Destination { line: 0x7_fffe, shortest: 3, longest: 15 })) == 0xffff_e3ff
  expect leaf(:unmatched) == 0xffff_f000 and leaf(:barred) == 0xffff_f100
  expect child(0, 1) == 0b1 and child(0b101_000, 3) == 0b101_100
  expect child(0, max_stride) == 0x4000_0000 and child(max_entries - 2, 1) == 0x7fff_ffff
}

fn expect_exact_fit(strides: [Stride]) {
  total = strides.sum(stride => 1 << stride)
  var next_starts =
    places(List.filled_by(max_stride + 1, s => Size(strides.count(stride => stride == s))))
  var placed = List<(Int, Int)>()
  for stride in strides {
    placed.push((next_starts[stride], 1 << stride))
    next_starts[stride] += 1 << stride
  }

  var next = 0
  for (start, size) in placed.sorted() {
    expect start == next and start % size == 0
    next += size
  }

  expect next == total and next_starts[0] == total
}

test "tables are aligned, and fill their space with no gap or overlap" (drawn: List<Stride>) {
  var strides = List<Stride>(), room = max_entries
  for stride in drawn {
    if 1 << stride > room { continue }
    strides.push(stride)
    room -= 1 << stride
  }

  expect_exact_fit(strides)
}

test "the largest space can be filled, from either end" {
  rising: List<Stride> = [1] + List.filled_by(max_stride - 1, i => Stride(i + 1))
  expect_exact_fit(rising)
  expect_exact_fit(rising.reversed())
  expect_exact_fit([max_stride])
}
