// Reads a record, and checks that it holds a legal layer in its canonical form.

part proofs/reading

import ./codes { Code, Frame }
import ./damage
import ./distance
import ./form
import ./meaning { none_overlap }
import ./overlap
import ./palletprint { decode }
import ./pattern { Pattern }
import ./record { Damaged }
import ./symmetry

// Whether the bytes are the record of a legal layer in its canonical form.
pub spec fn is_record_of(bytes: [u8], frame: Frame, stored: [Code]) -> Bool {
  record.spells(bytes, frame, stored)
    and symmetry.is_canonical(frame, stored)
    and none_overlap(frame.footprints(stored))
}

pub fn read_record(bytes: [u8]) -> (Frame, List<Code>) fails Damaged {
  claim if succeeds { is_record_of(bytes, result.0, result.1) }
  claim if fails problem { damage.is_in(problem, bytes) }
  claim every sizes: Frame {
    every cartons: List<Code> {
      if is_record_of(bytes, sizes, cartons) { succeeds and result == (sizes, cartons) }
    }
  }

  (frame, stored) = record.unpack(bytes)
  prove every sizes: Frame {
    every cartons: List<Code> {
      if record.spells(bytes, sizes, cartons) { sizes == frame and cartons == stored }
    }
  } by {
    // The bytes can't be read in two ways.
    record.one_layer_per_record(bytes, frame, stored, sizes, cartons)
  }

  // The refusals below are about the pattern that the bytes hold.
  proof record.spelling_follows_format(bytes, frame, stored)
  for index, code in stored {
    if not frame.is_on_pallet(code) { fail :illegal(:off_pallet(index)) }
    if frame.is_turned_square(code) { fail :not_canonical }
  }

  if not stored.is_sorted() { fail :not_canonical }
  if overlap.find(frame, stored) is some(cell) { fail :illegal(:overlap(cell)) }
  proof form.only_least_codes_are_canonical(frame, stored)
  if not symmetry.is_least(frame, stored) { fail :not_canonical }
  (frame, stored)
}

// Reads a record that has been accepted before, as a library's have.
pub fn read_accepted(bytes: [u8]) -> (Frame, List<Code>) {
  proved require decode(bytes) succeeds

  claim result.0.holds(result.1) and none_overlap(result.0.footprints(result.1))
  claim result.0.stands_for(result.1, decode(bytes))

  read_record(bytes) catch _ { never }
}
