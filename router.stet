// Looks numbers up in the finished tables.

import ./layout { Entry, entry_bytes, is_answer, line_of }
import ./number { Number, key_bits }
import ./runs { Line }
import ./tables { Tables }

const max_reads = 3

// Compiled routes. They never change, so to change a route, compile a new Router.
pub type Router { internal tables: Tables }

// Returns the size of the tables.
pub fn Router.bytes(self) -> Int { @tables.entries.size * entry_bytes }

// Returns the line of the number's longest matching prefix, or none if no prefix matches.
pub fn Router.route(self, number: Number) -> Line? {
  claim read_table.calls.size <= 3
  claim never allocates

  var cursor = start(@tables, number)
  for _ in 0..max_reads {
    if is_answer(cursor.entry) { break }
    cursor = read_table(@tables, cursor)
  }

  line_of(cursor.entry)
}

// A lookup in progress. The key's next bits are at the top of `bits`.
data Cursor { entry: Entry, bits: u64 }

fn start(tables: Tables, number: Number) -> Cursor {
  Cursor { entry: tables.root, bits: u64(number.key) << (64 - key_bits) }
}

// Follows a child entry. This is the only place where a lookup reads a table.
fn read_table(tables: Tables, cursor: Cursor) -> Cursor {
  bits = cursor.bits.rotate_left(layout.stride_of(cursor.entry))
  slot = u32.wrap(bits) & layout.slot_mask(cursor.entry)
  Cursor { entry: tables.entries[layout.start_of(cursor.entry) | slot], bits }
}
