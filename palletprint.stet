// Canonical records and keyed fingerprints for the layer patterns of a rectangular pallet.

pub module

import ./codes { Code, Frame }
import ./fingerprints
import ./library
import ./meaning { footprints, is_legal }
import ./overlap
import ./pattern
import ./record
import ./symmetry

pub type Side = pattern.Side
pub type Rectangle = pattern.Rectangle
pub type Orientation = pattern.Orientation
pub type Placement = pattern.Placement
pub type Pattern = pattern.Pattern
pub type Cell = pattern.Cell
pub type Illegal = pattern.Illegal
pub type Damaged = record.Damaged
pub type Key = fingerprints.Key
pub type Library = library.Library
pub type Entry = library.Entry

// Fails if a carton leaves the pallet, or two cartons overlap.
pub fn validate(layer: Pattern) fails Illegal {
  claim succeeds == is_legal(layer)

  _ = legal_codes(layer)
}

// Returns the one form that stands for a pattern and all its flips and turns. Its carton's length
// is the longer side, and its placements are in order of y and then x.
pub fn canonical(layer: Pattern) -> Pattern fails Illegal {
  codes.to_pattern(Frame.of(layer), canonical_codes(layer))
}

// Returns the record of a pattern's canonical form.
pub fn encode(layer: Pattern) -> List<u8> fails Illegal {
  record.pack(Frame.of(layer), canonical_codes(layer))
}

// Returns the canonical pattern that a record holds. It accepts only bytes that `encode` could have
// returned, since a second record of one pattern would get a second fingerprint.
pub fn decode(bytes: [u8]) -> Pattern fails Damaged {
  (frame, stored) = record.unpack(bytes)
  for index, code in stored {
    if not frame.is_on_pallet(code) { fail :illegal(:off_pallet(index)) }
    if frame.is_turned_square(code) { fail :not_canonical }
  }

  if not stored.is_sorted() { fail :not_canonical }
  if overlap.find(frame, stored) is some(cell) { fail :illegal(:overlap(cell)) }
  if not symmetry.is_least(frame, stored) { fail :not_canonical }
  codes.to_pattern(frame, stored)
}

// Whether one pattern is the other, flipped or turned half around if need be.
pub fn is_same(a: Pattern, b: Pattern) -> Bool fails Illegal { encode(a) == encode(b) }

fn canonical_codes(layer: Pattern) -> List<Code> fails Illegal {
  claim if succeeds { Frame.of(layer).holds(result) and result.size < 1 << 32 }

  symmetry.least_image(Frame.of(layer), legal_codes(layer))
}

// Returns the cartons' codes, sorted.
fn legal_codes(layer: Pattern) -> List<Code> fails Illegal {
  spec frame = Frame.of(layer)

  claim succeeds == is_legal(layer)
  claim if succeeds { frame.holds(result) and result.sorted((a, b) => a < b) }
  claim if succeeds { result.size < 1 << 32 }
  claim if succeeds { is_permutation(frame.footprints(result), footprints(layer)) }

  var sorted = codes.from_pattern(layer)
  sorted.sort()
  if overlap.find(Frame.of(layer), sorted) is some(cell) { fail :overlap(cell) }
  proof codes.count_is_limited(frame, sorted)
  sorted
}
