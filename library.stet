// A library of patterns, indexed by fingerprint, which holds each pattern once.

import ./damage
import ./distance
import ./fingerprints { Key }
import ./groups
import ./matches
import ./meaning { is_legal, is_true_of }
import ./palletprint { decode, encode }
import ./pattern { Illegal, Match, Pattern }
import ./record { Damaged }

// A pattern's id is its position in `records`, and never changes.
pub type Library { key: Key, pub readonly records: List<List<u8>>, index: Map<u64, List<Size>> }
  // No record is held twice, and each is listed under its fingerprint.
  claim every i in 0..@records.size {
    every j in 0..i { @records[i] != @records[j] }
  }
  claim every id, record in @records {
    @index.get(@key.fingerprint(record)) is some(ids) and ids.has(id)
  }
  // Nothing else is listed there, and nothing twice.
  claim every fingerprint, ids in @index {
    every id in ids {
      id < @records.size and @key.fingerprint(@records[id]) == fingerprint
    }
  }
  claim every _, ids in @index {
    every i in 0..ids.size {
      every j in 0..i { ids[j] < ids[i] }
    }
  }
  // Only canonical records get in, so no pattern is held under two different ones.
  claim every record in @records { decode(record) succeeds }
  // Saved fingerprints stay good, since the key never changes.
  claim every method { identical(@key, old @key) }

// What became of a pattern that was offered to a library, and the id that it has there.
pub type Entry = added(Size) | duplicate(Size)

// Whether the entry is a true account of offering a record to a library.
spec fn was_entered(before: [List<u8>], record: [u8], entry: Entry, after: [List<u8>]) -> Bool {
  match entry {
    :added(id) => not before.has(record) and id == before.size and after == before + [record]
    :duplicate(id) => id < before.size and before[id] == record and after == before
  }
}

pub fn Library.new(take key: Key) -> Library {
  claim identical(result.key, old key) and result.records.is_empty()

  Library { key, records: [], index: Map() }
}

// Adds a pattern, unless the library already has it or one of its flips or turns.
pub fn Library.add(edit self, pattern: Pattern) -> Entry fails Illegal {
  claim succeeds == is_legal(pattern)
  claim if fails problem { is_true_of(problem, pattern) }
  claim if succeeds { was_entered(old @records, encode(pattern), result, @records) }
  claim if fails { @records == old @records }

  proof palletprint.decoding_undoes_encoding(pattern)
  @insert(encode(pattern))
}

// Does the same for a record, such as one from another library, which may have another key.
pub fn Library.add_record(edit self, record: [u8]) -> Entry fails Damaged {
  claim succeeds == (decode(record) succeeds)
  claim if fails problem { damage.is_in(problem, record) }
  claim if succeeds { was_entered(old @records, record, result, @records) }
  claim if fails { @records == old @records }

  _ = decode(record)
  @insert(record)
}

// Returns the id of a pattern, in whichever symmetry it was added.
pub fn Library.find(self, pattern: Pattern) -> Size? fails Illegal {
  claim succeeds == is_legal(pattern)
  claim if fails problem { is_true_of(problem, pattern) }
  claim if succeeds {
    if result is some(id) {
      @records.get(id) == encode(pattern)
    } else {
      not @records.has(encode(pattern))
    }
  }

  record = encode(pattern)
  @id_of(record, @key.fingerprint(record))
}

// Returns the ids of the patterns that have a fingerprint, lowest first. There's hardly ever more
// than one.
pub fn Library.with_fingerprint(self, fingerprint: u64) -> List<Size> {
  claim every id, record in @records {
    if @key.fingerprint(record) == fingerprint { result.has(id) }
  }

  claim every id in result {
    id < @records.size and @key.fingerprint(@records[id]) == fingerprint
  }

  claim every i in 0..result.size {
    every j in 0..i { result[j] < result[i] }
  }

  @index.get(fingerprint) else []
}

// Returns every pattern that's near this one at a distance of at most `tolerance`, with what
// `compare` gives for this one and its decoded record. They're in order of distance, then length of
// slide, then id.
pub fn Library.search(self, pattern: Pattern, tolerance: Int) -> List<Match> fails Illegal {
  spec held = @records.map(bytes => decode(bytes))

  claim succeeds == is_legal(pattern)
  claim if fails problem { is_true_of(problem, pattern) }
  claim if succeeds { distance.lists_matches(held, pattern, tolerance, result) }

  matches.search(@records, pattern, tolerance)
}

// Returns the groups of two or more near patterns, in order of their leaders. Each lists its ids,
// lowest first, so it begins with its leader. In order of id, each pattern joins the nearest leader
// so far that's within `tolerance`, or the lowest if they tie, or else becomes a leader.
pub fn Library.group(self, tolerance: Int) -> List<List<Size>> {
  spec held = @records.map(bytes => decode(bytes))

  claim any chosen: List<Size> {
    distance.are_all_placed(held, tolerance, chosen) and distance.lists_groups(chosen, result)
  }

  groups.gather(groups.choose_leaders(@records, tolerance))
}

fn Library.insert(edit self, take record: List<u8>) -> Entry {
  proved require decode(record) succeeds

  claim was_entered(old @records, old record, result, @records)

  fingerprint = @key.fingerprint(record)
  if @id_of(record, fingerprint) is some(id) { return :duplicate(id) }
  id = @records.size
  @records.push(record)
  @index.get_or_insert(fingerprint, []).push(id)
  :added(id)
}

// A fingerprint has only 64 bits, so the records themselves decide.
fn Library.id_of(self, record: [u8], fingerprint: u64) -> Size? {
  for id in try @index.get(fingerprint) {
    if @records[id] == record { return id }
  }

  none
}
