// Why filling gives each slot the answer for its first key.

part of tables

proof fn cuts_rise(runs: Runs) {
  require are_runs(runs.starts, runs.answers)
  claim is_rising(runs.starts[1..])
}

// Whether each of these tables is for a node that has a cut, and has bits enough for the stride.
spec fn are_fillable(runs: Runs, list: [Table], stride: Int) -> Bool {
  are_runs(runs.starts, runs.answers) and every table in list {
    cuts = runs.starts[1..]
    stride <= table.bits()
      and costs.starts_inside(cuts, table.first_run, table.node(cuts), table.bits())
  }
}

spec fn is_laid_out(runs: Runs, tables: [List<Table>], places: Places) -> Bool {
  opaque

  tables.size == max_stride + 1
    and layout.are_placed(places, tables.map(list => list.size))
    and every stride, list in tables { are_fillable(runs, list, stride) }
}

proof fn can_fill(runs: Runs, tables: [List<Table>], places: Places, counts: [Int], root: Int) {
  require are_runs(runs.starts, runs.answers),
    survey.fit_their_slots(runs.starts[1..], tables, root)
  require counts == tables.map(list => list.size), layout.are_placed(places, counts)
  claim is_laid_out(runs, tables, places)
}

proof fn stride_has_room(runs: Runs, tables: [List<Table>], places: Places, stride: Stride) {
  require is_laid_out(runs, tables, places)
  claim tables.size == max_stride + 1 and are_fillable(runs, tables[stride], stride)
  claim places[stride - 1] == places[stride] + (tables[stride].size << stride)
  claim 0
    == places[max_stride]
    <= places[stride]
    <= places[stride - 1]
    <= places[0]
    <= layout.max_entries
  claim places[stride] % (1 << stride) == 0 and places[stride - 1] % (1 << stride) == 0
}

// Returns the answer for a slot, which is counted through all the tables of one stride.
spec fn answer_for(runs: Runs, list: [Table], stride: Stride, slot: Int) -> Entry {
  runs.answer_at(key_at(runs.starts[min(runs.starts.size, 1)..], list, stride, slot))
}

spec fn is_filled(
  runs: Runs,
  tables: [List<Table>],
  places: Places,
  position: Int,
  entry: Entry,
) -> Bool {
  opaque

  tables.size == max_stride + 1 and every stride in 1..max_stride + 1 {
    if places[stride] <= position < places[stride - 1] {
      entry == answer_for(runs, tables[stride], stride, position - places[stride])
    }
  }
}

// Positions are aligned as keys are, so the same lemmas serve for both.
spec fn is_chunk(places: Places, first: Int, size: Int, bits: Int) -> Bool {
  0 <= bits <= key_bits
    and is_edge(first, bits)
    and first + size == min(first + keys_in(bits), places[0])
}

proof fn chunk_is_aligned(first: Size, size: Size) {
  require size.is_power_of_two(), first % size == 0

  bits = size.trailing_zeros()
  claim bits <= key_bits and keys_in(bits) == size and is_edge(first, bits)
}

proof fn aligned_is_edge(position: Int, stride: Stride) {
  claim keys_in(stride) == 1 << stride
    and is_edge(position, stride) == (position % (1 << stride) == 0)
}

proof fn chunk_fits_tables(places: Places, first: Size, size: Size, bits: Int, stride: Stride) {
  (from, to) = (places[stride], places[stride - 1])
  (start, end) = (max(first, from), min(first + size, to))

  require is_chunk(places, first, size, bits), start < end, 0 <= from, to <= places[0]
  require from % (1 << stride) == 0, to % (1 << stride) == 0

  claim if 1 << stride > size {
    start == first and end == first + size and (start - from) % (1 << stride) + size <= 1 << stride
  } else {
    (start - from) % (1 << stride) == 0 and (end - start) % (1 << stride) == 0
  }

  if stride <= bits {
    nodes.node_divides(first, bits, stride)
    aligned_is_edge(start, stride)
    aligned_is_edge(end, stride)
    nodes.nodes_are_apart(start, end, stride)
  } else {
    nodes.edge_of_smaller(from, stride, bits)
    table = nodes.node_of(first, stride)
    nodes.node_is_between(first, stride, from, to)
    nodes.nodes_are_apart(first, table + keys_in(stride), bits)
    aligned_is_edge(table, stride)
  }
}

proof fn steps_by_table(offset: Int, filled: Int, count: Int, stride: Stride) {
  size = 1 << stride

  require offset >= 0,
    0 <= filled < count,
    offset % size == 0,
    filled % size == 0,
    count % size == 0

  claim filled + size <= count and (filled + size) % size == 0 and (offset + filled) % size == 0
}

spec fn end_of(runs: Runs, run: Int) -> Int { runs.starts.get(run + 1) else key_count }

// Whether a run starts after the slots that are filled, and no later than the next.
spec fn is_next_run(runs: Runs, run: Int, first_key: Int, bits: Int, filled: Int) -> Bool {
  0 <= run < runs.starts.size
    and first_key < end_of(runs, run)
    and (if filled == 0 {
      runs.starts[run] <= first_key
    } else {
      slot_key(first_key, filled - 1, bits) < runs.starts[run] <= slot_key(first_key, filled, bits)
    })
}

proof fn expands_run(
  runs: Runs,
  run: Int,
  first_key: Key,
  bits: Depth,
  count: Int,
  filled: Int,
  end: Int,
) {
  require are_runs(runs.starts, runs.answers), 0 <= filled < count
  require is_next_run(runs, run, first_key, bits, filled),
    slot_key(first_key, count - 1, bits) < key_count

  run_end = end_of(runs, run)

  require end == min(((run_end - first_key - 1) >> bits) + 1, count)

  claim filled <= end
  claim end == count or is_next_run(runs, run + 1, first_key, bits, end)
  claim every slot in filled..end {
    runs.answer_at(slot_key(first_key, slot, bits)) == runs.answers[run]
  } by {
    nodes.slots_before(first_key, run_end, slot, bits)
  }
}
