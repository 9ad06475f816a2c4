// The laws that relate several of the package's calls.

part of palletprint

// All four symmetries of a pattern give the same bytes, and no other pattern gives them.
pub proof fn same_bytes_exactly_if_alike(a: Pattern, b: Pattern) {
  claim if is_legal(a) and is_legal(b) { (encode(a) == encode(b)) == are_alike(a, b) }

  if is_legal(a) and is_legal(b) {
    frame = Frame.of(a)
    least_a = canonical_codes(a)
    least_b = canonical_codes(b)
    cartons_a = frame.footprints(least_a)
    cartons_b = Frame.of(b).footprints(least_b)
    if are_alike(a, b) {
      meaning.versions_swap(a.pallet, footprints(a), cartons_a)
      meaning.versions_chain(a.pallet, cartons_a, footprints(a), footprints(b))
      meaning.versions_chain(a.pallet, cartons_a, footprints(b), cartons_b)
      symmetry.one_canonical_version(frame, least_a, least_b)
      record.one_record_per_layer(encode(a), encode(b), frame, least_a)
    } else if encode(a) == encode(b) {
      record.one_layer_per_record(encode(a), frame, least_a, Frame.of(b), least_b)
      meaning.versions_swap(a.pallet, footprints(b), cartons_b)
      meaning.versions_chain(a.pallet, footprints(a), cartons_a, footprints(b))
    }
  }
}
