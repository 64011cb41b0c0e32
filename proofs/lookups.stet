// Why a lookup stays inside the tables and ends at an answer, and why a batch, taken one level at a
// time, gets the answers that single lookups would.

part of router

// What a lookup finds at each level. A field has no meaning if an earlier read gave an answer.
spec data Path {
  first: Entry,
  second_position: Int,
  second: Entry,
  last_bits: u64,
  third_position: Int,
  line: Line?,
}

spec fn position_in(child: Entry, bits: u64) -> Int {
  layout.start_of(child) + (bits >> (64 - layout.stride_of(child)))
}

spec fn path_of(trie: Trie, number: Number) -> Path {
  opaque

  (first, bits) = (trie.all().peek(root_slot(trie, number)), after_root(trie, number))
  second = trie.below_root().peek(position_in(first, bits))
  last_bits = bits <<% layout.stride_of(first)
  Path {
    first,
    second_position: position_in(first, bits),
    second,
    last_bits,
    third_position: position_in(second, last_bits),
    line: line_in(trie, number),
  }
}

spec fn gives(entry: Entry, line: Line?) -> Bool {
  is_answer(entry) and layout.line_if_any(entry) == line
}

// Whether each read that's needed is in range, and the last one gives the number's line.
spec fn is_path(trie: Trie, number: Number, path: Path) -> Bool {
  (below, bits) = (trie.below_root(), after_root(trie, number))
  path.line == line_in(trie, number)
    and root_slot(trie, number) < trie.all().size()
    and path.first == trie.all().peek(root_slot(trie, number))
    and if is_answer(path.first) {
      gives(path.first, path.line)
    } else {
      path.first != 0
        and path.second_position == position_in(path.first, bits) < below.size()
        and path.second == below.peek(path.second_position)
        and path.last_bits == bits <<% layout.stride_of(path.first)
        and if is_answer(path.second) {
          gives(path.second, path.line)
        } else {
          path.second != 0
            and path.third_position == position_in(path.second, path.last_bits) < below.size()
            and gives(below.peek(path.third_position), path.line)
        }
    }
}

proof fn follows_path(trie: Trie, number: Number) {
  claim if trie.all().size() == 0 {
    gives(trie.only_answer, line_in(trie, number))
  } else {
    is_path(trie, number, path_of(trie, number))
  }

  prove trie.look_up(number.bits) is not none
}

spec fn needs_second(paths: [Path], i: Int) -> Bool {
  0 <= i < paths.size and not is_answer(paths[i].first)
}

spec fn needs_third(paths: [Path], i: Int) -> Bool {
  needs_second(paths, i) and not is_answer(paths[i].second)
}

spec fn is_listed(list: [u8], count: Int, i: Int) -> Bool {
  any at, item in list { at < count and item == i }
}
