// Canonical records and keyed fingerprints for the layer patterns of a rectangular pallet.

pub module

// A release has to prove every claim, and that no pattern or record can crash or hang a caller.
must be proved
must not panic
must terminate

part proofs/form, proofs/laws

import ./centering
import ./codes { Code, Frame }
import ./damage
import ./distance
import ./fingerprints
import ./format
import ./layout { Layout }
import ./library
import ./margins
import ./meaning { are_alike, are_versions, footprints, is_legal, is_true_of, none_overlap }
import ./nearness { Versions }
import ./overlap
import ./pattern
import ./record
import ./symmetry

pub type Side = pattern.Side
pub type Rectangle = pattern.Rectangle
pub type Orientation = pattern.Orientation
pub type Placement = pattern.Placement
pub type Pattern = pattern.Pattern
pub type Cell = pattern.Cell
pub type Illegal = pattern.Illegal
pub type Symmetry = pattern.Symmetry
pub type Slide = pattern.Slide
pub type Nearness = pattern.Nearness
pub type Match = pattern.Match
pub type Damaged = record.Damaged
pub type Key = fingerprints.Key
pub type Library = library.Library
pub type Entry = library.Entry

// Fails if a carton leaves the pallet, or two cartons overlap.
pub fn validate(layer: Pattern) fails Illegal {
  claim succeeds == is_legal(layer)
  claim if fails problem { is_true_of(problem, layer) }

  _ = legal_codes(layer)
}

// Returns the one form that stands for a pattern and all its flips and turns. Its carton's length
// is the longer side, and its placements are in order of y and then x.
pub fn canonical(layer: Pattern) -> Pattern fails Illegal {
  claim succeeds == is_legal(layer)
  claim if fails problem { is_true_of(problem, layer) }
  claim if succeeds { are_alike(layer, result) and format.is_canonical(result) }

  least = canonical_codes(layer)
  proof least_codes_are_canonical(Frame.of(layer), least)
  codes.to_pattern(Frame.of(layer), least)
}

// Returns the record of a pattern's canonical form.
pub fn encode(layer: Pattern) -> List<u8> fails Illegal {
  claim succeeds == is_legal(layer)
  claim if fails problem { is_true_of(problem, layer) }
  claim if succeeds {
    record.spells(result, Frame.of(layer), canonical_codes(layer))
  }

  record.pack(Frame.of(layer), canonical_codes(layer))
}

// Returns the record of a layer that's been slid to the middle of its pallet. It's the same record
// wherever the layer was drawn, and however it was flipped or turned half around.
pub fn encode_centered(layer: Pattern) -> List<u8> fails Illegal {
  claim succeeds == is_legal(layer)
  claim if fails problem { is_true_of(problem, layer) }
  claim if succeeds {
    record.spells(result, Frame.of(layer), centered_codes(layer))
  }

  record.pack(Frame.of(layer), centered_codes(layer))
}

// Returns the canonical pattern that a record holds. It accepts only bytes that `encode` could have
// returned, since a second record of one pattern would get a second fingerprint.
pub fn decode(bytes: [u8]) -> Pattern fails Damaged {
  claim if fails problem { damage.is_in(problem, bytes) }

  (frame, stored) = read_record(bytes)
  codes.to_pattern(frame, stored)
}

// Whether one pattern is the other, flipped or turned half around if need be.
pub fn is_same(a: Pattern, b: Pattern) -> Bool fails Illegal {
  claim succeeds == (is_legal(a) and is_legal(b))
  claim if fails problem {
    is_true_of(problem, if is_legal(a) { b } else { a })
  }

  claim if succeeds { result == are_alike(a, b) } by { same_bytes_exactly_if_alike(a, b) }

  encode(a) == encode(b)
}

// Returns the distance between two patterns, with the symmetry and then the slide that bring `a`
// that near to `b`, or none if they aren't near. Of several ways, it gives the one with the
// shortest slide, and then the earliest symmetry.
pub fn compare(a: Pattern, b: Pattern) -> Nearness? fails Illegal {
  claim succeeds == (is_legal(a) and is_legal(b))
  claim if fails problem {
    is_true_of(problem, if is_legal(a) { b } else { a })
  }

  claim if succeeds {
    if result is some(found) {
      distance.is_best(a, b, found) and meaning.is_short(found.slide)
    } else {
      not distance.are_near(a, b)
    }
  }

  versions = Versions.new(Frame.of(a), legal_codes(a))
  target = Layout.new(Frame.of(b), legal_codes(b), :unchanged)
  versions.nearness_to(target, Int.max_value())
}

fn canonical_codes(layer: Pattern) -> List<Code> fails Illegal {
  spec frame = Frame.of(layer)

  claim succeeds == is_legal(layer)
  claim if fails problem { is_true_of(problem, layer) }
  claim if succeeds {
    symmetry.is_canonical(frame, result)
      and are_versions(layer.pallet, footprints(layer), frame.footprints(result))
  }

  sorted = legal_codes(layer)
  least = symmetry.least_image(Frame.of(layer), sorted)
  proof meaning.reordering_is_version(layer.pallet, footprints(layer), frame.footprints(sorted))
  proof meaning.versions_chain(
    layer.pallet,
    footprints(layer),
    frame.footprints(sorted),
    frame.footprints(least),
  )
  least
}

fn centered_codes(layer: Pattern) -> List<Code> fails Illegal {
  spec frame = Frame.of(layer)

  claim succeeds == is_legal(layer)
  claim if fails problem { is_true_of(problem, layer) }
  claim if succeeds {
    centering.is_first_centered(frame, result)
      and margins.are_one_layer(layer.pallet, footprints(layer), frame.footprints(result))
  }

  sorted = legal_codes(layer)
  centered = centering.center(Frame.of(layer), sorted)
  proof meaning.reordering_is_version(layer.pallet, footprints(layer), frame.footprints(sorted))
  proof margins.versions_are_one_layer(layer.pallet, footprints(layer), frame.footprints(sorted))
  proof margins.layers_chain(
    layer.pallet,
    footprints(layer),
    frame.footprints(sorted),
    frame.footprints(centered),
  )
  centered
}

// Returns the cartons' codes, sorted.
internal fn legal_codes(layer: Pattern) -> List<Code> fails Illegal {
  spec frame = Frame.of(layer)

  claim succeeds == is_legal(layer)
  claim if fails problem { is_true_of(problem, layer) }
  claim if succeeds { symmetry.is_tidy(frame, result) }
  claim if succeeds { is_permutation(frame.footprints(result), footprints(layer)) }

  var sorted = codes.from_pattern(layer)
  sorted.sort()
  if overlap.find(Frame.of(layer), sorted) is some(cell) { fail :overlap(cell) }
  proof codes.count_is_limited(frame, sorted)
  sorted
}

// Whether the bytes are the record of a legal layer in its canonical form.
spec fn is_record_of(bytes: [u8], frame: Frame, stored: [Code]) -> Bool {
  record.spells(bytes, frame, stored)
    and symmetry.is_canonical(frame, stored)
    and none_overlap(frame.footprints(stored))
}

fn read_record(bytes: [u8]) -> (Frame, List<Code>) fails Damaged {
  claim if succeeds { is_record_of(bytes, result.0, result.1) }
  claim if fails problem { damage.is_in(problem, bytes) }
  claim every sizes: Frame {
    every cartons: List<Code> {
      if is_record_of(bytes, sizes, cartons) { succeeds and result == (sizes, cartons) }
    }
  }

  (frame, stored) = record.unpack(bytes)
  prove every sizes: Frame {
    every cartons: List<Code> {
      if record.spells(bytes, sizes, cartons) { sizes == frame and cartons == stored }
    }
  } by {
    // The bytes can't be read in two ways.
    record.one_layer_per_record(bytes, frame, stored, sizes, cartons)
  }

  // The refusals below are about the pattern that the bytes hold.
  proof record.spelling_follows_format(bytes, frame, stored)
  for index, code in stored {
    if not frame.is_on_pallet(code) { fail :illegal(:off_pallet(index)) }
    if frame.is_turned_square(code) { fail :not_canonical }
  }

  if not stored.is_sorted() { fail :not_canonical }
  if overlap.find(frame, stored) is some(cell) { fail :illegal(:overlap(cell)) }
  proof only_least_codes_are_canonical(frame, stored)
  if not symmetry.is_least(frame, stored) { fail :not_canonical }
  (frame, stored)
}

// Reads a record that has been accepted before, as a library's have.
internal fn read_accepted(bytes: [u8]) -> (Frame, List<Code>) {
  proved require decode(bytes) succeeds

  claim result.0.holds(result.1) and none_overlap(result.0.footprints(result.1))
  claim result.0.stands_for(result.1, decode(bytes))

  read_record(bytes) catch _ { never }
}
