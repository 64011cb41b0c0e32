// Holds the finished tables, and is the only code that can see their entries.
//
// The limit of three reads is a count of the calls of `Slots.read`. That counts every read only
// while nothing else here gives away an entry, so keep this module small.

import ./layout { Entry }
import ./tables { Shift, Tables, descend }

// The fields are those of `Tables`.
internal type Trie {
  entries: List<Entry>,
  internal readonly root_size: Size,
  internal readonly root_shift: Shift,
  internal readonly only_answer: Entry,
} where root_size <= entries.size
  // Every number is answered within three reads, none of which is out of range.
  claim every bits: u64 { @look_up(bits) is not none }
  claim @entries.size <= layout.max_entries

internal spec fn Trie.look_up(self, bits: u64) -> Entry? {
  if @entries.size == 0 { return descend([], @only_answer, bits, 0) }
  entry = try @entries.get(bits >> @root_shift)
  descend(@entries[@root_size..], entry, bits *% u64(@root_size), 2)
}

// A part of a trie's entries.
internal type Slots { entries: [Entry] }

internal fn Trie.of(take tables: Tables) -> Trie {
  proved require every bits: u64 { tables.look_up(bits) is not none }
  proved require tables.entries.size <= layout.max_entries
  claim every bits: u64 { result.look_up(bits) == tables.look_up(bits) }
  claim result.all().size() == tables.entries.size

  Tables { entries, root_size, root_shift, only_answer } = take tables
  Trie { entries, root_size, root_shift, only_answer }
}

internal inline fn Trie.all(self) -> Slots { Slots { entries: @entries } }

internal inline fn Trie.below_root(self) -> Slots { Slots { entries: @entries[@root_size..] } }

internal inline fn Slots.size(self) -> Size { @entries.size }

// Only proofs can call this.
internal spec fn Slots.peek(self, position: Int) -> Entry { @entries.get(position) else 0 }

internal fn Slots.read(self, position: Size) -> Entry {
  require position < @entries.size

  @entries[position]
}

// Starts to fetch an entry that's about to be read.
internal inline fn Slots.prefetch(self, position: Size) { @entries.prefetch(position) }
