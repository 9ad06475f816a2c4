// Checks a pattern that a caller gave, and returns its codes: sorted, canonical or centered.

part proofs/form

import ./centering
import ./codes { Code, Frame }
import ./format
import ./margins
import ./meaning { are_alike, are_versions, footprints, is_legal, is_true_of }
import ./overlap
import ./pattern { Illegal, Pattern }
import ./symmetry

// Returns the cartons' codes, sorted.
pub fn legal_codes(layer: Pattern) -> List<Code> fails Illegal {
  spec frame = Frame.of(layer)

  claim succeeds == is_legal(layer)
  claim if fails problem { is_true_of(problem, layer) }
  claim if succeeds { symmetry.is_tidy(frame, result) }
  claim if succeeds { is_permutation(frame.footprints(result), footprints(layer)) }

  var sorted = codes.from_pattern(layer)
  sorted.sort()
  if overlap.find(Frame.of(layer), sorted) is some(cell) { fail :overlap(cell) }
  proof codes.count_is_limited(frame, sorted)
  sorted
}

// Returns the codes of the version that comes first.
pub fn canonical_codes(layer: Pattern) -> List<Code> fails Illegal {
  spec frame = Frame.of(layer)

  claim succeeds == is_legal(layer)
  claim if fails problem { is_true_of(problem, layer) }
  claim if succeeds {
    symmetry.is_canonical(frame, result)
      and are_versions(layer.pallet, footprints(layer), frame.footprints(result))
  }

  sorted = legal_codes(layer)
  least = symmetry.least_image(Frame.of(layer), sorted)
  proof meaning.reordering_is_version(layer.pallet, footprints(layer), frame.footprints(sorted))
  proof meaning.versions_chain(
    layer.pallet,
    footprints(layer),
    frame.footprints(sorted),
    frame.footprints(least),
  )
  least
}

// Returns the canonical codes of the layer, slid to the middle of its pallet.
pub fn centered_codes(layer: Pattern) -> List<Code> fails Illegal {
  spec frame = Frame.of(layer)

  claim succeeds == is_legal(layer)
  claim if fails problem { is_true_of(problem, layer) }
  claim if succeeds {
    centering.is_first_centered(frame, result)
      and margins.are_one_layer(layer.pallet, footprints(layer), frame.footprints(result))
  }

  sorted = legal_codes(layer)
  centered = centering.center(Frame.of(layer), sorted)
  proof meaning.reordering_is_version(layer.pallet, footprints(layer), frame.footprints(sorted))
  proof margins.versions_are_one_layer(layer.pallet, footprints(layer), frame.footprints(sorted))
  proof margins.layers_chain(
    layer.pallet,
    footprints(layer),
    frame.footprints(sorted),
    frame.footprints(centered),
  )
  centered
}
