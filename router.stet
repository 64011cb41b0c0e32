// Looks numbers up in the finished tables. What callers are promised about the answers is in
// proved.stet.

import ./going_on
import ./layout { Entry, Line, entry_bytes, is_answer, is_child, line_of, next_position }
import ./number { Length, Number, bits_for, is_number }
import ./rules { are_good, is_longest_match, is_right_advice }
import ./runs { Route, Runs, gives_longest_match }
import ./stems
import ./trie { Slots, Trie }

part proofs/lookups, proofs/advice

// `route_all` works on this many numbers at once, which is as many as a byte can tell apart.
const block_size = 256

// Compiled routes. They never change, so to change a route, compile a new Router.
pub type Router { internal trie: Trie }

// What an exchange should do with the digits that it has so far.
pub type Advice =
  // They're complete, and no longer number that starts with them is.
  | connect(Line)

  // They're complete, and so is some longer number. Run the timer.
  | connect_or_wait(Line)

  // They aren't complete, but some longer number is.
  | wait

  // No number that starts with them is complete, and they have more digits than the route of their
  // longest matching prefix allows.
  | too_long

  // No number that starts with them is complete, and no prefix matches.
  | vacant

  // No number that starts with them is complete. Either their longest matching prefix is a bar's,
  // or they're too short for their route and every way to go on leads into a bar.
  | barred

// Returns the line that the tables have for a number.
internal spec fn line_in(trie: Trie, number: Number) -> Line? {
  layout.line_if_any(try trie.look_up(number.bits))
}

internal spec fn advice_in(trie: Trie, number: Number) -> Advice {
  advice_from(trie.look_up(number.bits) else 0, number.size())
}

// Whether every number gets the line of its longest matching prefix among these routes, and the
// right advice.
pub spec fn Router.follows(self, routes: [Route]) -> Bool {
  every digits: List<u8> {
    if Number.parse(digits) is some(number) {
      is_longest_match(routes, digits, @route(number))
        and is_right_advice(routes, digits, @advise(number))
    }
  }
}

// Returns the size of the tables.
pub fn Router.bytes(self) -> Int {
  claim result == 4 * @trie.all().size()

  @trie.all().size() * entry_bytes
}

// Returns the line of the number's longest matching prefix, or none if that's a bar's or no prefix
// matches.
pub inline fn Router.route(self, number: Number) -> Line? {
  claim result == line_in(@trie, number)
  claim Slots.read.calls.size <= 3
  claim Slots.prefetch never called
  claim never allocates
  claim never panics

  line_of(find_answer(@trie, number))
}

// Says whether to connect, wait or give up, once these digits have been dialled.
pub inline fn Router.advise(self, dialled: Number) -> Advice {
  claim result == advice_in(@trie, dialled)
  claim if result is :connect(line) { line == @route(dialled) }
  claim if result is :connect_or_wait(line) { line == @route(dialled) }

  // Nobody is left waiting for a sixteenth digit.
  claim if dialled.size() == 15 { result is :connect(_) | :too_long | :vacant | :barred }
  claim Slots.read.calls.size <= 3
  claim Slots.prefetch never called
  claim never allocates
  claim never panics

  advice_from(find_answer(@trie, dialled), dialled.size())
}

inline fn advice_from(answer: Entry, size: Length) -> Advice {
  can_go_on = size < layout.decode_reach(answer)
  verdict = layout.verdict_of(answer)
  if verdict is :routed(to) and to.shortest <= size <= to.longest {
    return if can_go_on { :connect_or_wait(to.line) } else { :connect(to.line) }
  }

  // This goes for barred digits too, or nobody could reach a route inside a bar.
  if can_go_on { return :wait }
  match verdict {
    // Only bars can keep digits that are too short from being completed.
    :routed(to) => if size > to.longest { :too_long } else { :barred }
    :barred => :barred
    :unmatched => :vacant
  }
}

inline fn find_answer(trie: Trie, number: Number) -> Entry {
  claim result == trie.look_up(number.bits) and is_answer(result)
  claim Slots.read.calls.size <= 3
  claim never panics

  proof follows_path(trie, number)

  // Every slot is in range unless there are no tables, so one test serves for both.
  var entry = trie.only_answer
  slot = root_slot(trie, number)
  if slot < trie.all().size() {
    entry = trie.all().read(slot)
    if is_child(entry) {
      below = trie.below_root()
      var bits = after_root(trie, number)
      entry = below.read(next_position(entry, edit bits))
      if is_child(entry) { entry = below.read(next_position(entry, edit bits)) }
    }
  }

  entry
}

// Routes each number as `route` would, and puts its answer at the same position in `lines`.
// It's faster than a loop, since the reads for different numbers wait for memory together.
pub fn Router.route_all(self, numbers: [Number], edit lines: [Line?]) {
  require lines.size == numbers.size

  claim every i, number in numbers { lines[i] == @route(number) }
  claim Slots.read.calls.size <= 3 * numbers.size
  claim Slots.prefetch.calls.size <= 2 * numbers.size
  claim never allocates
  claim never panics

  if @trie.all().size() == 0 { return lines.fill(line_of(@trie.only_answer)) }
  for first in 0..numbers.size by block_size {
    end = min(first + block_size, numbers.size)
    route_block(@trie, numbers[first..end], edit lines[first..end])
  }
}

// Takes all the numbers down one level at a time. No branch depends on an entry that was just read,
// since a wrong guess there would throw away the reads that had been started after it.
fn route_block(trie: Trie, numbers: [Number], edit lines: [Line?]) {
  require numbers.size <= block_size, lines.size == numbers.size, trie.all().size() > 0

  claim every i, number in numbers { lines[i] == line_in(trie, number) }
  claim Slots.read.calls.size <= 3 * numbers.size
  claim Slots.prefetch.calls.size <= 2 * numbers.size
  claim never panics

  spec paths = numbers.map(number => path_of(trie, number))
  prove every i, number in numbers { is_path(trie, number, paths[i]) } by {
    follows_path(trie, number)
  }

  // This loop is kept short, so that many of its reads are in flight at once.
  var entries = [Entry(0); block_size]
  for i, number in numbers { entries[i] = trie.all().read(root_slot(trie, number)) }

  var unanswered = [u8(0); block_size], second_reads = 0
  for i in 0..numbers.size {
    invariant every at in 0..second_reads { needs_second(paths, unanswered[at]) }
    invariant every j in 0..i {
      is_answer(paths[j].first) or is_listed(unanswered, second_reads, j)
    }

    unanswered[second_reads] = u8(i)
    second_reads += Int(is_child(entries[i]))
  }

  below = trie.below_root()
  var positions = [u32(0); block_size], bits = [u64(0); block_size]
  for at, i in unanswered[..second_reads] {
    invariant every done in 0..at {
      path = paths[unanswered[done]]
      positions[done] == path.second_position and bits[unanswered[done]] == path.last_bits
    }

    bits[i] = after_root(trie, numbers[i])
    positions[at] = next_position(entries[i], edit bits[i])
    below.prefetch(positions[at])
  }

  spec waiting = unanswered
  var third_reads = 0
  for at in 0..second_reads {
    invariant every later in at..second_reads { unanswered[later] == waiting[later] }
    invariant every j, path in paths { not is_answer(path.first) or entries[j] == path.first }
    invariant every done in 0..at { entries[waiting[done]] == paths[waiting[done]].second }
    invariant every kept in 0..third_reads {
      j = unanswered[kept]
      needs_third(paths, j) and entries[j] == paths[j].second and bits[j] == paths[j].last_bits
    }

    invariant every done in 0..at {
      is_answer(paths[waiting[done]].second) or is_listed(unanswered, third_reads, waiting[done])
    }

    i = unanswered[at]
    entries[i] = below.read(positions[at])
    unanswered[third_reads] = i
    third_reads += Int(is_child(entries[i]))
  }

  for at, i in unanswered[..third_reads] {
    invariant every done in 0..at { positions[done] == paths[unanswered[done]].third_position }

    var last_bits = bits[i]
    positions[at] = next_position(entries[i], edit last_bits)
    below.prefetch(positions[at])
  }

  // Two reads have answered every number that isn't listed for a third.
  prove every j, path in paths {
    layout.line_if_any(entries[j]) == path.line or is_listed(unanswered, third_reads, j)
  }

  // The last reads arrive while the other answers are stored.
  for i in 0..numbers.size { lines[i] = layout.line_if_any(entries[i]) }
  for at, i in unanswered[..third_reads] {
    invariant every done in 0..at { lines[unanswered[done]] == paths[unanswered[done]].line }
    invariant every j, path in paths {
      lines[j] == path.line or is_listed(unanswered, third_reads, j)
    }

    lines[i] = line_of(below.read(positions[at]))
  }
}

fn root_slot(trie: Trie, number: Number) -> Size { Size(number.bits >> trie.root_shift) }

// Returns a number's bits without those that the root consumes. Multiplying by its size is a shift.
fn after_root(trie: Trie, number: Number) -> u64 { number.bits *% u64(trie.root_size) }
