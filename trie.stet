// Holds the finished tables, and is the only code that can see their entries.
//
// The limit of three reads is a count of the calls of `Slots.read`. That counts every read only
// while nothing else here gives away an entry, so keep this module small.

import ./layout { Entry }
import ./tables { Shift, Tables }

// The fields are those of `Tables`.
internal type Trie {
  entries: List<Entry>,
  internal readonly root_size: Size,
  internal readonly root_shift: Shift,
  internal readonly only_answer: Entry,
} where root_size <= entries.size

// A part of a trie's entries.
internal type Slots { entries: [Entry] }

internal fn Trie.of(take tables: Tables) -> Trie {
  Tables { entries, root_size, root_shift, only_answer } = take tables
  Trie { entries, root_size, root_shift, only_answer }
}

internal inline fn Trie.all(self) -> Slots { Slots { entries: @entries } }

internal inline fn Trie.below_root(self) -> Slots { Slots { entries: @entries[@root_size..] } }

internal inline fn Slots.size(self) -> Size { @entries.size }

internal fn Slots.read(self, position: Size) -> Entry {
  require position < @entries.size

  @entries[position]
}

// Starts to fetch an entry that's about to be read.
internal inline fn Slots.prefetch(self, position: Size) { @entries.prefetch(position) }
