// A library of patterns, indexed by fingerprint, which holds each pattern once.

import ./palletprint { Damaged, Illegal, Key, Pattern, decode, encode }

// A pattern's id is its position in `records`, and never changes.
pub type Library { key: Key, pub readonly records: List<List<u8>>, index: Map<u64, List<Size>> }

// What became of a pattern that was offered to a library, and the id that it has there.
pub type Entry = added(Size) | duplicate(Size)

pub fn Library.new(take key: Key) -> Library { Library { key, records: [], index: Map() } }

// Adds a pattern, unless the library already has it or one of its flips or turns.
pub fn Library.add(edit self, pattern: Pattern) -> Entry fails Illegal { @insert(encode(pattern)) }

// Does the same for a record, such as one from another library, which may have another key.
pub fn Library.add_record(edit self, record: [u8]) -> Entry fails Damaged {
  _ = decode(record)
  @insert(record)
}

// Returns the id of a pattern, in whichever symmetry it was added.
pub fn Library.find(self, pattern: Pattern) -> Size? fails Illegal {
  record = encode(pattern)
  @id_of(record, @key.fingerprint(record))
}

// Returns the ids of the patterns that have a fingerprint. There's hardly ever more than one.
pub fn Library.with_fingerprint(self, fingerprint: u64) -> List<Size> {
  @index.get(fingerprint) else []
}

fn Library.insert(edit self, take record: List<u8>) -> Entry {
  fingerprint = @key.fingerprint(record)
  if @id_of(record, fingerprint) is some(id) { return :duplicate(id) }
  id = @records.size
  @records.push(record)
  @index.get_or_insert(fingerprint, []).push(id)
  :added(id)
}

// A fingerprint has only 64 bits, so the records themselves decide.
fn Library.id_of(self, record: [u8], fingerprint: u64) -> Size? {
  for id in try @index.get(fingerprint) {
    if @records[id] == record { return id }
  }

  none
}
