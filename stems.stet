// Marks the numbers that are on the way to a longer route.
//
// A *stem* is a number whose answer isn't shared by all the numbers that start with it. Some
// longer prefix must start with a stem, so its own route's lengths don't say whether more digits
// can complete it. A lookup only reads the slot of the number's key, so that slot has to say so.
//
// A slot has one answer, so it can't cover all of a stem's numbers. It starts at the stem's key,
// and any other number in it is longer. So raising the slot's reach to just past the stem's length
// affects no other number, and needs no more slots.
//
// Without bars, every stem can be completed. With them, a stem may be a *dead end*, which leads to
// no complete number. A second pass works back from each bar, and takes those stems' reach away.

import ./costs
import ./layout {
  Entry, decode_reach, differ_only_in_reach, is_answer, is_child, next_position, reach_of,
}
import ./nodes { keys_in }
import ./number {
  Digits, Key, Length, Number, bits_for, digit_count, is_number, key_bits, key_for, keys_under,
  length_for, max_digits,
}
import ./runs { Runs, answer_of_run, are_runs }
import ./tables { Tables, descend }

part proofs/stems, proofs/dead_ends

internal spec fn is_stem(runs: Runs, digits: [u8]) -> Bool {
  any start in runs.starts {
    key_for(digits) < start < key_for(digits) + keys_under(digits)
  }
}

// Whether the runs make some longer number that starts with the digits complete.
internal spec fn goes_on(runs: Runs, digits: [u8]) -> Bool {
  opaque

  any longer: List<u8> {
    digits.size < longer.size and digits.is_prefix_of(longer) and completes(runs, longer)
  }
}

// Whether this is the answer of the number's run, with a reach that's past the number just if it
// can go on.
internal spec fn is_marked(runs: Runs, digits: [u8], entry: Entry) -> Bool {
  plain = runs.answer_at(key_for(digits))
  differ_only_in_reach(entry, plain) and (digits.size < reach_of(entry)) == goes_on(runs, digits)
}

internal fn mark_all(runs: Runs, edit tables: Tables) {
  proved require are_built(runs, tables), only_bars_block(runs)
  claim tables.entries.size == old tables.entries.size
  claim every bits: u64 { tables.look_up(bits) is not none }
  claim every digits: List<u8> {
    if is_number(digits) {
      tables.look_up(bits_for(digits)) is some(entry) and is_marked(runs, digits, entry)
    }
  }

  claim never panics
  claim terminates

  spec plain = tables
  raise_stems(runs, edit tables)
  for run, answer in runs.answers {
    // Any dead end that's left has a bar ahead of it, in this run or a later one.
    invariant has_cleared(runs, plain, tables, run - 1, 0)

    if answer == layout.leaf(:barred) { clear_dead_ends(runs, run, edit tables, proof_only(plain)) }
  }

  proof marking_ends(runs, plain, tables)
}

fn raise_stems(runs: Runs, edit tables: Tables) {
  proved require are_built(runs, tables)
  claim has_marked(runs, old tables, tables, runs.starts.size - 1, 0)
  claim never panics
  claim terminates

  spec plain = tables
  proof marking_starts(runs, plain)
  for run in 0..runs.starts.size - 1 {
    invariant has_marked(runs, plain, tables, run, 0)

    // A reach of 15 can't be raised, and that's what a route with no lengths has.
    (start, end, reach) = (runs.starts[run], runs.starts[run + 1], decode_reach(runs.answers[run]))
    if reach == max_digits {
      proof finishes_run(runs, plain, tables, run, 0)
      continue
    }

    // The stems in a run are beginnings of the number at which the next run starts.
    spec digits = next_number(runs, run)
    var size = 0, bits_left = key_bits, rest: Key = end
    while rest != 0 {
      invariant 0 <= size <= digits.size and rest == key_for(digits[size..])
      invariant bits_left == key_bits - length_for(digits[..size])
      invariant has_marked(runs, plain, tables, run, size)
      decreases max_digits - size

      proof number.drops_digit(digits, size)
      proof cuts_key_short(digits, size)
      stem = end >> bits_left << bits_left
      if stem >= start and size >= reach {
        spec before = tables
        proof can_mark(runs, plain, tables, run, size)
        raise_reach(Number.of(stem, size), edit tables)
        proof marks_stem(runs, plain, before, tables, run, size)
      } else {}

      bits_left -= number.drop_digit(edit rest)
      size += 1
    }

    proof number.drops_digit(digits, size)
  }
}

fn raise_reach(stem: Number, edit tables: Tables) {
  proved require digit_count(stem.bits) < max_digits, has_answer(tables, stem.bits)
  claim is_raised(old tables, tables, stem.bits)
  claim never panics

  position = position_of(tables, stem.bits)
  tables.entries[position] = layout.with_reach(tables.entries[position], stem.size() + 1)
}

// Looks at the beginnings of the number at which a barred run starts. The longest goes first, since
// clearing it may make a dead end of the one before.
fn clear_dead_ends(runs: Runs, run: Size, edit tables: Tables, plain: ProofOnly<Tables>) {
  proved require are_built(runs, plain), has_cleared(runs, plain, tables, run - 1, 0)
  proved require run < runs.answers.size, runs.answers[run] == layout.answer(:barred)
  claim has_cleared(runs, plain, tables, run, 0)
  claim never panics
  claim terminates

  var digits: Digits = [0; max_digits]
  count = number.unpack(runs.starts[run], edit digits)
  spec bar = digits[..count]
  proof enters_bar(runs, plain, tables, run, bar)
  for size in reverse 0..count {
    spec before = tables
    proof can_look(runs, plain, tables, run, bar, size + 1)
    clear_if_dead(digits, size, edit tables)
    proof looks_at_stem(runs, plain, before, tables, run, bar, digits[..size])
  }
}

fn clear_if_dead(digits: Digits, size: Length, edit tables: Tables) {
  proved require size < max_digits, is_number(digits[..size]), has_answers(tables)
  claim is_looked_at(old tables, tables, digits[..size])
  claim never panics

  if has_way_on(tables, digits, size) { return }
  position = position_for(tables, digits[..size])
  tables.entries[position] = layout.with_reach(tables.entries[position], 0)
}

// Whether the tables say that some digit after the first `size` completes a number, or leads on.
fn has_way_on(tables: Tables, digits: Digits, size: Length) -> Bool {
  proved require size < max_digits, is_number(digits[..size]), has_answers(tables)
  claim result == shows_way_on(tables, digits[..size])
  claim never panics

  var next = digits
  for digit in 0..10 {
    invariant every tried: u8 {
      if '0' <= tried < '0' + digit { not looks_open(tables, digits[..size] + [tried]) }
    }

    next[size] = '0' + u8(digit)
    proof digit_is_way_on(tables, digits[..size], next[size])
    if is_open(tables, next[..size + 1]) { return true }
  }

  false
}

fn is_open(tables: Tables, digits: [u8]) -> Bool {
  proved require is_number(digits), has_answers(tables)
  claim result == looks_open(tables, digits)
  claim never panics

  answer = tables.entries[position_for(tables, digits)]
  proof layout.verdict_has_lengths(answer, digits.size)
  digits.size < decode_reach(answer)
    or (layout.verdict_of(answer) is :routed(to) and to.shortest <= digits.size <= to.longest)
}

fn position_for(tables: Tables, digits: [u8]) -> Size {
  proved require is_number(digits), has_answers(tables)
  claim result == tables.position_of(bits_for(digits)) and has_answer(tables, bits_for(digits))
  claim never panics

  dialled = Number.parse(digits) else never
  position_of(tables, dialled.bits)
}

// Returns the position of the answer that a number's bits lead to.
fn position_of(tables: Tables, bits: u64) -> Size {
  proved require has_answer(tables, bits)
  claim result == tables.position_of(bits)
  claim never panics

  var position = Size(bits >> tables.root_shift), rest = bits *% u64(tables.root_size)
  for reads in 0..2 {
    invariant tables.follow(position, rest, 2 - reads) == tables.position_of(bits)

    entry = tables.entries[position]
    if is_child(entry) {
      position = tables.root_size + next_position(entry, edit rest)
    }
  }

  position
}
