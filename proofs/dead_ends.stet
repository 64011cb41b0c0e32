// Why clearing the dead ends leaves the reach past just the numbers that can go on.
//
// The reach is always past those, so a stem that's cleared really is a dead end. It's only past any
// other number while a bar ahead of that number is still to be looked at.

part of stems

internal spec fn completes(runs: Runs, digits: [u8]) -> Bool {
  is_number(digits) and layout.has_length(runs.answer_at(key_for(digits)), digits.size)
}

// Whether a barred run starts at a longer number that starts with the digits.
internal spec fn leads_to_bar(runs: Runs, digits: [u8], run: Int) -> Bool {
  0 <= run < runs.starts.size == runs.answers.size
    and runs.answers[run] == layout.answer(:barred)
    and key_for(digits) < runs.starts[run] < key_for(digits) + keys_under(digits)
}

internal spec fn has_bar_ahead(runs: Runs, digits: [u8], from: Int) -> Bool {
  any run in from..runs.starts.size { leads_to_bar(runs, digits, run) }
}

// Whether the first pass is right about a number, or is only too hopeful because of a bar ahead.
internal spec fn is_foreseen(runs: Runs, digits: [u8]) -> Bool {
  if digits.size < reach_of(runs.answer_at(key_for(digits))) or is_stem(runs, digits) {
    goes_on(runs, digits) or has_bar_ahead(runs, digits, 0)
  } else {
    not goes_on(runs, digits)
  }
}

internal spec fn only_bars_block(runs: Runs) -> Bool {
  opaque

  every digits: List<u8> {
    if is_number(digits) { is_foreseen(runs, digits) }
  }
}

// The bars after `run` are still to be looked at, and so are that one's stems of fewer than `size`
// digits.
spec fn is_cleared(runs: Runs, digits: [u8], entry: Entry, run: Int, size: Int) -> Bool {
  if digits.size < reach_of(entry) {
    goes_on(runs, digits)
      or has_bar_ahead(runs, digits, run + 1)
      or (digits.size < size and leads_to_bar(runs, digits, run))
  } else {
    not goes_on(runs, digits)
  }
}

spec fn has_cleared(runs: Runs, plain: Tables, tables: Tables, run: Int, size: Int) -> Bool {
  opaque

  has_same_shape(plain, tables) and every digits: List<u8> {
    if is_number(digits) {
      is_cleared(runs, digits, entry_for(plain, tables, bits_for(digits)), run, size)
    }
  }
}

spec fn has_answers(tables: Tables) -> Bool {
  opaque

  every bits: u64 { has_answer(tables, bits) }
}

// Whether the tables say that a number is complete, or can go on.
spec fn looks_open(tables: Tables, digits: [u8]) -> Bool {
  opaque

  entry = tables.entries.get(tables.position_of(bits_for(digits))) else 0
  digits.size < reach_of(entry) or layout.has_length(entry, digits.size)
}

spec fn shows_way_on(tables: Tables, stem: [u8]) -> Bool {
  opaque

  any digit: u8 { '0' <= digit <= '9' and looks_open(tables, stem + [digit]) }
}

spec fn is_looked_at(before: Tables, after: Tables, stem: [u8]) -> Bool {
  opaque

  if shows_way_on(before, stem) {
    identical(after, before)
  } else {
    has_new_reach(before, after, bits_for(stem), 0)
  }
}

proof fn digit_is_way_on(tables: Tables, stem: [u8], digit: u8) {
  require '0' <= digit <= '9'
  claim if looks_open(tables, stem + [digit]) { shows_way_on(tables, stem) }
}

proof fn goes_on_to(runs: Runs, digits: [u8], longer: [u8]) {
  require completes(runs, longer), digits.is_prefix_of(longer), digits.size < longer.size
  claim goes_on(runs, digits)
}

// Whether this is the number at which a barred run starts.
spec fn starts_bar(runs: Runs, run: Int, bar: [u8]) -> Bool {
  0 <= run < runs.starts.size == runs.answers.size
    and runs.answers[run] == layout.answer(:barred)
    and is_number(bar)
    and key_for(bar) == runs.starts[run]
}

proof fn stems_of_bar(runs: Runs, run: Int, bar: [u8], digits: [u8]) {
  require starts_bar(runs, run, bar), is_number(digits)
  claim leads_to_bar(runs, digits, run) == (digits.size < bar.size and digits.is_prefix_of(bar))

  number.span_has_its_numbers(digits, bar)
  number.keys_differ(digits, bar)
}

proof fn enters_bar(runs: Runs, plain: Tables, tables: Tables, run: Int, bar: [u8]) {
  require has_cleared(runs, plain, tables, run - 1, 0), starts_bar(runs, run, bar)
  claim has_cleared(runs, plain, tables, run, bar.size)

  prove every digits: List<u8> {
    if is_number(digits) {
      is_cleared(runs, digits, entry_for(plain, tables, bits_for(digits)), run, bar.size)
    }
  } by {
    stems_of_bar(runs, run, bar, digits)
  }
}

proof fn can_look(runs: Runs, plain: Tables, tables: Tables, run: Int, bar: [u8], size: Int) {
  require are_built(runs, plain), has_cleared(runs, plain, tables, run, size)
  require starts_bar(runs, run, bar), bar.size > 0
  claim has_answers(tables) and plain.entries.size > 0 and runs.starts.size > 1

  number.keys_differ(bar, [])
  prove every bits: u64 { has_answer(tables, bits) } by {
    looks_up_alike(runs, plain, tables, bits)
  }
}

proof fn reads_as_runs(runs: Runs, plain: Tables, tables: Tables, digits: [u8]) {
  require are_built(runs, plain), has_same_shape(plain, tables), plain.entries.size > 0
  require is_number(digits)

  entry = entry_for(plain, tables, bits_for(digits))
  claim looks_open(tables, digits) == (digits.size < reach_of(entry) or completes(runs, digits))

  number.bits_hold_key(digits)
  looks_up_alike(runs, plain, tables, bits_for(digits))
}

proof fn first_step_is_open(
  runs: Runs,
  plain: Tables,
  tables: Tables,
  run: Int,
  size: Int,
  stem: [u8],
  longer: [u8],
) {
  require are_built(runs, plain), has_cleared(runs, plain, tables, run, size)
  require plain.entries.size > 0
  require completes(runs, longer), stem.is_prefix_of(longer), stem.size < longer.size
  claim shows_way_on(tables, stem)

  next = stem + [longer[stem.size]]
  if next.size < longer.size { goes_on_to(runs, next, longer) } else { prove next == longer }
  reads_as_runs(runs, plain, tables, next)
  digit_is_way_on(tables, stem, longer[stem.size])
}

proof fn no_way_on_is_missed(
  runs: Runs,
  plain: Tables,
  tables: Tables,
  run: Int,
  size: Int,
  stem: [u8],
) {
  require are_built(runs, plain), has_cleared(runs, plain, tables, run, size)
  require plain.entries.size > 0, not shows_way_on(tables, stem)
  claim not goes_on(runs, stem)

  prove every longer: List<u8> {
    if stem.is_prefix_of(longer) and completes(runs, longer) { longer.size <= stem.size }
  } by {
    if stem.size < longer.size {
      first_step_is_open(runs, plain, tables, run, size, stem, longer)
    }
  }
}

proof fn bar_stays_ahead(runs: Runs, stem: [u8], next: [u8], from: Int) {
  require runs.are_needed(), is_number(stem), is_number(next), stem.is_prefix_of(next)
  claim if has_bar_ahead(runs, next, from) { has_bar_ahead(runs, stem, from) }

  prove every run in from..runs.starts.size {
    if leads_to_bar(runs, next, run) { leads_to_bar(runs, stem, run) }
  } by {
    bar = number.digits_for(runs.starts[run], max_digits)
    stems_of_bar(runs, run, bar, next)
    stems_of_bar(runs, run, bar, stem)
  }
}

proof fn way_on_is_real(runs: Runs, plain: Tables, tables: Tables, run: Int, stem: [u8]) {
  require are_built(runs, plain), has_cleared(runs, plain, tables, run, stem.size + 1)
  require plain.entries.size > 0, is_number(stem), stem.size < max_digits
  require shows_way_on(tables, stem)
  claim goes_on(runs, stem) or has_bar_ahead(runs, stem, run + 1)

  prove every digit: u8 {
    if '0' <= digit <= '9' and looks_open(tables, stem + [digit]) {
      goes_on(runs, stem) or has_bar_ahead(runs, stem, run + 1)
    }
  } by {
    next = stem + [digit]
    prove is_number(next) and stem.is_prefix_of(next)
    prove is_cleared(runs, next, entry_for(plain, tables, bits_for(next)), run, stem.size + 1)
    reads_as_runs(runs, plain, tables, next)
    bar_stays_ahead(runs, stem, next, run + 1)
  }
}

proof fn clears_only_dead_ends(
  runs: Runs,
  plain: Tables,
  before: Tables,
  after: Tables,
  stem: [u8],
  digits: [u8],
) {
  require are_built(runs, plain), has_same_shape(plain, before), runs.starts.size > 1
  require is_number(stem), is_number(digits), is_stem(runs, stem), not goes_on(runs, stem)
  require has_new_reach(before, after, bits_for(stem), 0)

  entry = entry_for(plain, after, bits_for(digits))
  claim (reach_of(entry) == 0 and not goes_on(runs, digits))
    or (digits != stem and entry == entry_for(plain, before, bits_for(digits)))

  looks_up_alike(runs, plain, before, bits_for(stem))
  if plain.position_of(bits_for(stem)) == plain.position_of(bits_for(digits)) {
    slot_is_under_stem(runs, plain, stem, digits)
  }
}

proof fn looks_at_stem(
  runs: Runs,
  plain: Tables,
  before: Tables,
  after: Tables,
  run: Int,
  bar: [u8],
  stem: [u8],
) {
  require are_built(runs, plain), starts_bar(runs, run, bar)
  require stem.size < bar.size, stem.is_prefix_of(bar)
  require has_cleared(runs, plain, before, run, stem.size + 1), is_looked_at(before, after, stem)
  claim has_cleared(runs, plain, after, run, stem.size)

  can_look(runs, plain, before, run, bar, stem.size + 1)
  stems_of_bar(runs, run, bar, stem)
  prove every digits: List<u8> {
    if is_number(digits) {
      is_cleared(runs, digits, entry_for(plain, after, bits_for(digits)), run, stem.size)
    }
  } by {
    // The stem is the only number that stops waiting to be looked at.
    prove is_cleared(runs, digits, entry_for(plain, before, bits_for(digits)), run, stem.size + 1)
    stems_of_bar(runs, run, bar, digits)
    prove if digits.size == stem.size and digits.is_prefix_of(bar) { digits == stem }
    if shows_way_on(before, stem) {
      prove identical(after, before)
      way_on_is_real(runs, plain, before, run, stem)
    } else {
      no_way_on_is_missed(runs, plain, before, run, stem.size + 1, stem)
      clears_only_dead_ends(runs, plain, before, after, stem, digits)
    }
  }
}

proof fn marking_ends(runs: Runs, plain: Tables, tables: Tables) {
  require are_built(runs, plain), has_cleared(runs, plain, tables, runs.starts.size - 1, 0)
  claim tables.entries.size == plain.entries.size
  claim every bits: u64 { tables.look_up(bits) is not none } by {
    looks_up_alike(runs, plain, tables, bits)
  }

  claim every digits: List<u8> {
    if is_number(digits) {
      tables.look_up(bits_for(digits)) is some(entry) and is_marked(runs, digits, entry)
    }
  } by {
    number.bits_hold_key(digits)
    looks_up_alike(runs, plain, tables, bits_for(digits))
  }
}
