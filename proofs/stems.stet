// Why the first pass raises the reach past each stem, and past no other number.

part of stems

internal spec fn are_built(runs: Runs, plain: Tables) -> Bool {
  runs.are_sound()
    and (every bits: u64 { plain.look_up(bits) == runs.answer_at(bits >> 4) })
    and (runs.starts.size == 1 or (plain.entries.size > 0 and plain.keeps_apart(runs.starts[1..])))
}

spec fn has_answer(tables: Tables, bits: u64) -> Bool {
  position = tables.position_of(bits)
  0 <= position < tables.entries.size and is_answer(tables.entries[position])
}

proof fn descends_as_followed(tables: Tables, position: Int, bits: u64, reads: Int) {
  require 0 <= position < tables.entries.size
  decreases max(reads, 0)

  (entry, last) = (tables.entries[position], tables.follow(position, bits, reads))
  found = descend(tables.entries[tables.root_size..], entry, bits, reads)
  claim (found is not none) == (0 <= last < tables.entries.size and is_answer(tables.entries[last]))
  claim if found is some(answer) { answer == tables.entries[last] }

  if not is_answer(entry) and entry != 0 and reads > 0 {
    stride = layout.stride_of(entry)
    next = tables.root_size + layout.start_of(entry) + (bits >> (64 - stride))
    if next < tables.entries.size {
      descends_as_followed(tables, next, bits <<% stride, reads - 1)
    }
  }
}

proof fn looks_up_position(tables: Tables, bits: u64) {
  require tables.entries.size > 0
  claim (tables.look_up(bits) is not none) == has_answer(tables, bits)
  claim if tables.look_up(bits) is some(answer) {
    answer == tables.entries[tables.position_of(bits)]
  }

  if bits >> tables.root_shift < tables.entries.size {
    descends_as_followed(tables, bits >> tables.root_shift, bits *% u64(tables.root_size), 2)
  }
}

// Whether only the answers' reaches differ.
spec fn has_same_shape(plain: Tables, tables: Tables) -> Bool {
  tables.root_size == plain.root_size
    and tables.root_shift == plain.root_shift
    and tables.only_answer == plain.only_answer
    and tables.entries.size == plain.entries.size
    and every position, entry in plain.entries {
      tables.entries[position] == entry
        or (is_answer(entry) and differ_only_in_reach(tables.entries[position], entry))
    }
}

proof fn follows_alike(plain: Tables, tables: Tables, position: Int, bits: u64, reads: Int) {
  require has_same_shape(plain, tables)
  decreases max(reads, 0)
  claim tables.follow(position, bits, reads) == plain.follow(position, bits, reads)

  if plain.entries.get(position) is some(entry)
      and not is_answer(entry)
      and entry != 0
      and reads > 0 {
    stride = layout.stride_of(entry)
    next = plain.root_size + layout.start_of(entry) + (bits >> (64 - stride))
    follows_alike(plain, tables, next, bits <<% stride, reads - 1)
  }
}

// Returns what the marked tables have where a lookup in the plain ones ends.
spec fn entry_for(plain: Tables, tables: Tables, bits: u64) -> Entry {
  opaque

  if plain.entries.size == 0 { return plain.only_answer }
  tables.entries.get(plain.position_of(bits)) else 0
}

proof fn looks_up_alike(runs: Runs, plain: Tables, tables: Tables, bits: u64) {
  require are_built(runs, plain), has_same_shape(plain, tables)
  claim tables.look_up(bits) == entry_for(plain, tables, bits)
  claim differ_only_in_reach(entry_for(plain, tables, bits), runs.answer_at(bits >> 4))
  claim if plain.entries.size > 0 {
    tables.position_of(bits) == plain.position_of(bits)
      and has_answer(tables, bits)
      and plain.entries[plain.position_of(bits)] == runs.answer_at(bits >> 4)
  }

  if plain.entries.size > 0 {
    follows_alike(plain, tables, bits >> plain.root_shift, bits *% u64(plain.root_size), 2)
    looks_up_position(plain, bits)
    looks_up_position(tables, bits)
  }
}

// Whether the answer that the bits lead to has this reach, and nothing else has changed.
spec fn has_new_reach(before: Tables, after: Tables, bits: u64, reach: Int) -> Bool {
  position = before.position_of(bits)
  has_same_shape(before, after)
    and 0 <= position < after.entries.size
    and reach_of(after.entries[position]) == reach
    and every other, entry in before.entries { other == position or after.entries[other] == entry }
}

// Whether the reach is past a number just if it has to be, once the marks are made for the runs
// before `run`, and for that one's stems of at least `size` digits.
spec fn is_up_to_date(runs: Runs, digits: [u8], entry: Entry, run: Int, size: Int) -> Bool {
  (key, start) = (key_for(digits), runs.starts.get(run) else 0)
  is_done =
    key < start or (key < (runs.starts.get(run + 1) else 0) and size <= digits.size < max_digits)
  (digits.size < reach_of(entry))
    == (digits.size < reach_of(runs.answer_at(key)) or (is_done and is_stem(runs, digits)))
}

spec fn has_marked(runs: Runs, plain: Tables, tables: Tables, run: Int, size: Int) -> Bool {
  opaque

  has_same_shape(plain, tables) and every digits: List<u8> {
    if is_number(digits) {
      is_up_to_date(runs, digits, entry_for(plain, tables, bits_for(digits)), run, size)
    }
  }
}

proof fn marking_starts(runs: Runs, plain: Tables) {
  require are_built(runs, plain)
  claim has_marked(runs, plain, plain, 0, max_digits)

  prove every digits: List<u8> {
    if is_number(digits) {
      is_up_to_date(runs, digits, entry_for(plain, plain, bits_for(digits)), 0, max_digits)
    }
  } by {
    number.bits_hold_key(digits)
    looks_up_alike(runs, plain, plain, bits_for(digits))
  }
}

// Returns the number at which a run starts.
spec fn number_at(runs: Runs, run: Int) -> [u8] {
  opaque

  require runs.are_needed(), 0 <= run < runs.starts.size
  claim is_number(result) and key_for(result) == runs.starts[run]
  claim result == number.digits_for(runs.starts[run], max_digits)

  number.digits_for(runs.starts[run], max_digits)
}

proof fn stems_in_run(runs: Runs, run: Int, digits: [u8]) {
  require runs.are_sound(), 0 <= run < runs.starts.size - 1
  require is_number(digits)

  next = number_at(runs, run + 1)
  claim if runs.starts[run] <= key_for(digits) < runs.starts[run + 1] {
    runs.answer_at(key_for(digits)) == runs.answers[run]
      and is_stem(runs, digits) == (digits.size < next.size and digits == next[..digits.size])
  }

  if runs.starts[run] <= key_for(digits) < runs.starts[run + 1] {
    answer_of_run(runs.starts, runs.answers, run, key_for(digits))
    number.span_has_its_numbers(digits, next)
  }
}

proof fn enters_run(runs: Runs, plain: Tables, tables: Tables, run: Int) {
  require are_built(runs, plain), 0 <= run < runs.starts.size - 1
  require has_marked(runs, plain, tables, run, max_digits)

  size = number_at(runs, run + 1).size
  claim has_marked(runs, plain, tables, run, size)

  prove every digits: List<u8> {
    if is_number(digits) {
      is_up_to_date(runs, digits, entry_for(plain, tables, bits_for(digits)), run, size)
    }
  } by {
    stems_in_run(runs, run, digits)
  }
}

proof fn can_mark(runs: Runs, plain: Tables, tables: Tables, run: Int, size: Int) {
  require are_built(runs, plain), 0 <= run < runs.starts.size - 1
  require has_marked(runs, plain, tables, run, size + 1), 0 <= size < number_at(runs, run + 1).size

  stem = number_at(runs, run + 1)[..size]
  claim has_answer(tables, bits_for(stem))
  claim bits_for(stem) >> 4 == key_for(stem) and digit_count(bits_for(stem)) == size

  number.bits_hold_key(stem)
  looks_up_alike(runs, plain, tables, bits_for(stem))
}

// Only the numbers that start with a stem share its slot.
proof fn slot_is_under_stem(runs: Runs, plain: Tables, stem: [u8], digits: [u8]) {
  require runs.starts.size > 0, runs.starts[0] == 0, plain.keeps_apart(runs.starts[1..])
  require is_number(stem), is_number(digits)
  require plain.position_of(bits_for(stem)) == plain.position_of(bits_for(digits))
  claim if is_stem(runs, stem) { stem.is_prefix_of(digits) }

  if is_stem(runs, stem) {
    number.span_is_node(stem)
    (key, bits) = (key_for(stem), number.Depth(key_bits - length_for(stem)))
    number.bits_hold_key(stem)
    prove costs.is_mixed(runs.starts[1..], nodes.node_of(bits_for(stem) >> 4, bits), bits)
    number.span_has_its_numbers(stem, digits)
  }
}

proof fn marks_only_stem(
  runs: Runs,
  plain: Tables,
  before: Tables,
  after: Tables,
  run: Int,
  size: Int,
  digits: [u8],
) {
  require are_built(runs, plain), 0 <= run < runs.starts.size - 1, has_same_shape(plain, before)
  require reach_of(runs.answers[run]) <= size < number_at(runs, run + 1).size, is_number(digits)

  stem = number_at(runs, run + 1)[..size]

  require key_for(stem) >= runs.starts[run], has_new_reach(before, after, bits_for(stem), size + 1)
  require is_up_to_date(runs, digits, entry_for(plain, before, bits_for(digits)), run, size + 1)

  claim is_up_to_date(runs, digits, entry_for(plain, after, bits_for(digits)), run, size)

  number.span_has_its_numbers(stem, number_at(runs, run + 1))
  number.keys_differ(stem, number_at(runs, run + 1))
  prove key_for(stem) < runs.starts[run + 1]
  stems_in_run(runs, run, stem)
  stems_in_run(runs, run, digits)
  number.bits_hold_key(digits)
  looks_up_alike(runs, plain, before, bits_for(stem))
  looks_up_alike(runs, plain, before, bits_for(digits))
  if plain.position_of(bits_for(stem)) == plain.position_of(bits_for(digits)) {
    // Two stems can't share a slot, since each would start with the other.
    slot_is_under_stem(runs, plain, stem, digits)
    slot_is_under_stem(runs, plain, digits, stem)
  }
}

proof fn marks_stem(runs: Runs, plain: Tables, before: Tables, after: Tables, run: Int, size: Int) {
  require are_built(runs, plain), 0 <= run < runs.starts.size - 1
  require has_marked(runs, plain, before, run, size + 1)
  require reach_of(runs.answers[run]) <= size < number_at(runs, run + 1).size

  stem = number_at(runs, run + 1)[..size]

  require key_for(stem) >= runs.starts[run], has_new_reach(before, after, bits_for(stem), size + 1)

  claim has_marked(runs, plain, after, run, size)

  prove every digits: List<u8> {
    if is_number(digits) {
      is_up_to_date(runs, digits, entry_for(plain, after, bits_for(digits)), run, size)
    }
  } by {
    marks_only_stem(runs, plain, before, after, run, size, digits)
  }
}

// Only the stems that are in the run and out of its reach need a mark, so the pass skips the rest.
proof fn finishes_run(runs: Runs, plain: Tables, tables: Tables, run: Int, size: Int) {
  require are_built(runs, plain), 0 <= run < runs.starts.size - 1
  require has_marked(runs, plain, tables, run, size)

  next = number_at(runs, run + 1)

  require size <= reach_of(runs.answers[run])
    or (size <= next.size and key_for(next[..size - 1]) < runs.starts[run])

  claim has_marked(runs, plain, tables, run + 1, max_digits)

  prove every digits: List<u8> {
    if is_number(digits) {
      is_up_to_date(runs, digits, entry_for(plain, tables, bits_for(digits)), run + 1, max_digits)
    }
  } by {
    stems_in_run(runs, run, digits)
    if 0 < size <= next.size { number.span_has_its_numbers(digits, next[..size - 1]) }
  }
}
