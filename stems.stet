// Marks the numbers that are on the way to a longer route.
//
// A *stem* is a number whose answer isn't shared by all the numbers that start with it. Some
// longer prefix must start with a stem, so its own route's lengths don't say whether more digits
// can complete it. A lookup only reads the slot of the number's key, so that slot has to say so.
//
// A slot has one answer, so it can't cover all of a stem's numbers. It starts at the stem's key,
// and any other number in it is longer. So raising the slot's reach to just past the stem's length
// affects no other number, and needs no more slots.
//
// Without bars, every stem can be completed. With them, a stem may be a *dead end*, which leads to
// no complete number. A second pass works back from each bar, and takes those stems' reach away.
//
// Both passes take a number at which a run starts, go through its beginnings from the longest down,
// and set the reach of some of them.

import ./costs
import ./layout {
  Entry, decode_reach, differ_only_in_reach, is_answer, is_child, next_position, reach_of,
}
import ./nodes
import ./number {
  Beginning, Length, Number, bits_for, digit_count, is_number, key_bits, key_for, keys_under,
  length_for, max_digits,
}
import ./runs { Runs, answer_of_run }
import ./tables { Tables, descend }

part proofs/stems, proofs/dead_ends

internal spec fn is_stem(runs: Runs, digits: [u8]) -> Bool {
  any start in runs.starts {
    key_for(digits) < start < key_for(digits) + keys_under(digits)
  }
}

// Whether the runs make some longer number that starts with the digits complete.
internal spec fn goes_on(runs: Runs, digits: [u8]) -> Bool {
  opaque

  any longer: List<u8> {
    digits.size < longer.size and digits.is_prefix_of(longer) and completes(runs, longer)
  }
}

// Whether this is the answer of the number's run, with a reach that's past the number just if it
// can go on.
internal spec fn is_marked(runs: Runs, digits: [u8], entry: Entry) -> Bool {
  plain = runs.answer_at(key_for(digits))
  differ_only_in_reach(entry, plain) and (digits.size < reach_of(entry)) == goes_on(runs, digits)
}

internal fn mark_all(runs: Runs, edit tables: Tables) {
  proved require are_built(runs, tables), only_bars_block(runs)
  claim tables.entries.size == old tables.entries.size
  claim every bits: u64 { tables.look_up(bits) is not none }
  claim every digits: List<u8> {
    if is_number(digits) {
      tables.look_up(bits_for(digits)) is some(entry) and is_marked(runs, digits, entry)
    }
  }

  claim never panics
  claim terminates

  spec plain = tables
  raise_stems(runs, edit tables)
  clear_dead_ends(runs, edit tables, proof_only(plain))
  proof marking_ends(runs, plain, tables)
}

// The stems in a run are beginnings of the number at which the next run starts.
fn raise_stems(runs: Runs, edit tables: Tables) {
  proved require are_built(runs, tables)
  claim has_marked(runs, old tables, tables, runs.starts.size - 1, max_digits)
  claim never panics
  claim terminates

  spec plain = tables
  proof marking_starts(runs, plain)
  for run in 0..runs.starts.size - 1 {
    invariant has_marked(runs, plain, tables, run, max_digits)

    // A reach of 15 can't be raised, and that's what a route with no lengths has.
    reach = decode_reach(runs.answers[run])
    if reach == max_digits {
      proof finishes_run(runs, plain, tables, run, max_digits)
      continue
    }

    beginnings = number.beginnings_of(runs.starts[run + 1])
    proof enters_run(runs, plain, tables, run)

    // The longest goes first. Once one is in an earlier run, or within reach, so are the rest.
    for size in reverse 0..beginnings.count {
      // The run's longer stems are marked.
      invariant has_marked(runs, plain, tables, run, size)

      stem = beginnings.of_size(size).number
      spec before = tables
      proof can_mark(runs, plain, tables, run, size)
      if stem.key() < runs.starts[run] or size < reach {
        // No shorter beginning needs a mark.
        proof finishes_run(runs, plain, tables, run, size + 1)
        break
      }

      set_reach(stem, size + 1, edit tables)
      proof marks_stem(runs, plain, before, tables, run, size)
    }
  }
}

// The dead ends are among the beginnings of the numbers at which barred runs start.
fn clear_dead_ends(runs: Runs, edit tables: Tables, plain: ProofOnly<Tables>) {
  proved require are_built(runs, plain), only_bars_block(runs)
  proved require has_marked(runs, plain, tables, runs.starts.size - 1, max_digits)
  claim has_cleared(runs, plain, tables, runs.starts.size - 1, 0)
  claim never panics
  claim terminates

  for run, answer in runs.answers {
    // Any dead end that's left has a bar ahead of it, in this run or a later one.
    invariant has_cleared(runs, plain, tables, run - 1, 0)

    if answer != layout.leaf(:barred) { continue }

    beginnings = number.beginnings_of(runs.starts[run])
    spec bar = number_at(runs, run)
    proof enters_bar(runs, plain, tables, run, bar)

    // The longest goes first, since clearing it may make a dead end of the one before.
    for size in reverse 0..beginnings.count {
      invariant has_cleared(runs, plain, tables, run, size)

      spec before = tables
      proof can_look(runs, plain, tables, run, bar, size + 1)
      stem = beginnings.of_size(size)
      if not has_way_on(tables, stem, proof_only(bar[..size])) {
        set_reach(stem.number, 0, edit tables)
      }

      proof looks_at_stem(runs, plain, before, tables, run, bar, bar[..size])
    }
  }
}

// Whether the tables say that some digit after the stem completes a number, or leads on.
fn has_way_on(tables: Tables, stem: Beginning, digits: ProofOnly<List<u8>>) -> Bool {
  proved require stem.spells(digits), has_answers(tables)
  claim result == shows_way_on(tables, digits)
  claim never panics

  for digit in u8('0')..'9' + 1 {
    invariant every tried: u8 {
      if '0' <= tried < digit { not looks_open(tables, digits + [tried]) }
    }

    next = stem.followed_by(digit, digits)
    proof digit_is_way_on(tables, digits, digit)
    if is_open(tables, next, proof_only(digits + [digit])) { return true }
  }

  false
}

fn is_open(tables: Tables, dialled: Number, digits: ProofOnly<List<u8>>) -> Bool {
  proved require dialled.bits == bits_for(digits), digit_count(dialled.bits) == digits.size
  proved require has_answers(tables)
  claim result == looks_open(tables, digits)
  claim never panics

  (answer, size) = (tables.entries[answer_position(tables, dialled)], dialled.size())
  proof layout.verdict_has_lengths(answer, size)
  size < decode_reach(answer)
    or (layout.verdict_of(answer) is :routed(to) and to.shortest <= size <= to.longest)
}

fn set_reach(stem: Number, reach: Length, edit tables: Tables) {
  proved require has_answer(tables, stem.bits)
  claim has_new_reach(old tables, tables, stem.bits, reach)
  claim never panics

  position = answer_position(tables, stem)
  tables.entries[position] = layout.with_reach(tables.entries[position], reach)
}

// Returns the position of the answer that a number leads to.
fn answer_position(tables: Tables, dialled: Number) -> Size {
  proved require has_answer(tables, dialled.bits)
  claim result == tables.position_of(dialled.bits)
  claim never panics

  bits = dialled.bits
  var position = Size(bits >> tables.root_shift), rest = bits *% u64(tables.root_size)
  for reads in 0..2 {
    invariant tables.follow(position, rest, 2 - reads) == tables.position_of(bits)

    entry = tables.entries[position]
    if is_child(entry) {
      position = tables.root_size + next_position(entry, edit rest)
    }
  }

  position
}
