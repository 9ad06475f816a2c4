// The laws that relate several of the package's calls.

part of palletprint

// All four symmetries of a pattern give the same bytes, and no other pattern gives them.
pub proof fn same_bytes_exactly_if_alike(a: Pattern, b: Pattern) {
  claim if is_legal(a) and is_legal(b) { (encode(a) == encode(b)) == are_alike(a, b) }

  if is_legal(a) and is_legal(b) {
    frame = Frame.of(a)
    least_a = canonical_codes(a)
    least_b = canonical_codes(b)
    cartons_a = frame.footprints(least_a)
    cartons_b = Frame.of(b).footprints(least_b)
    if are_alike(a, b) {
      // The two canonical forms are versions of each other, so they're equal.
      meaning.versions_swap(a.pallet, footprints(a), cartons_a)
      meaning.versions_chain(a.pallet, cartons_a, footprints(b), cartons_b)
      symmetry.one_canonical_version(frame, least_a, least_b)

      // And the format leaves no choice in how to write them.
      record.one_record_per_layer(encode(a), encode(b), frame, least_a)
    } else if encode(a) == encode(b) {
      // Both patterns would be versions of the one layer that those bytes hold.
      record.one_layer_per_record(encode(a), frame, least_a, Frame.of(b), least_b)
    }
  }
}

// A record is the pattern's canonical form, in exactly the format that README.md gives.
pub proof fn records_follow_format(layer: Pattern) {
  claim if is_legal(layer) { format.holds(encode(layer), canonical(layer)) }

  if is_legal(layer) {
    record.spelling_follows_format(encode(layer), Frame.of(layer), canonical_codes(layer))
  }
}

// Decoding a pattern's record gives back its canonical form.
pub proof fn decoding_undoes_encoding(layer: Pattern) {
  claim if is_legal(layer) { decode(encode(layer)) == canonical(layer) }

  if is_legal(layer) {
    frame = Frame.of(layer)
    least = canonical_codes(layer)
    meaning.versions_stay_apart(layer.pallet, footprints(layer), frame.footprints(least))
  }
}

// Encoding what was decoded gives the same bytes. So `decode` refuses all that `encode` can't
// write.
pub proof fn encoding_undoes_decoding(bytes: [u8]) {
  claim if decode(bytes) returns layer { encode(layer) == bytes }

  if read_record(bytes) returns found {
    (frame, stored) = found
    layer = codes.to_pattern(frame, stored)

    // `decode` has made all of `encode`'s checks, and the layer is already canonical.
    prove is_legal(layer)
    symmetry.one_canonical_version(frame, stored, canonical_codes(layer))
    record.one_record_per_layer(encode(layer), bytes, frame, stored)
  }
}

// There's only one best way, so each match that a search lists is just what `compare` gives.
pub proof fn comparing_gives_the_best_way(a: Pattern, b: Pattern, way: Nearness) {
  claim if is_legal(a) and is_legal(b) and distance.is_best(a, b, way) { compare(a, b) == way }
}

// Whether two patterns are near, and their distance, don't depend on which comes first.
pub proof fn distance_ignores_order(a: Pattern, b: Pattern) {
  claim if is_legal(a) and is_legal(b) { compare(a, b)?.distance == compare(b, a)?.distance }

  if is_legal(a) and is_legal(b) {
    if compare(a, b) is some(way) { distance.ways_reverse(a, b, way) }
    if compare(b, a) is some(way) { distance.ways_reverse(b, a, way) }
  }
}

// Nor do they depend on how either pattern is flipped, turned half around or listed.
pub proof fn distance_ignores_version(a: Pattern, version: Pattern, b: Pattern) {
  claim if is_legal(a) and is_legal(b) and are_alike(a, version) {
    compare(version, b)?.distance == compare(a, b)?.distance
      and compare(b, version)?.distance == compare(b, a)?.distance
  }

  if is_legal(a) and is_legal(b) and are_alike(a, version) {
    meaning.alike_is_legal(a, version)
    meaning.versions_swap(a.pallet, footprints(a), footprints(version))
    if compare(a, b) is some(way) { distance.versions_reach_as_far(a, version, b, way) }
    if compare(version, b) is some(way) { distance.versions_reach_as_far(version, a, b, way) }
    distance_ignores_order(a, b)
  }
}

// The distance is 0 with no slide exactly when they're the same pattern.
pub proof fn no_distance_or_slide_exactly_if_same(a: Pattern, b: Pattern) {
  claim if is_legal(a) and is_legal(b) {
    is_same(a, b)
      == (compare(a, b) is some(way) and way.distance == 0 and way.slide == Slide { x: 0, y: 0 })
  }

  if is_legal(a) and is_legal(b) {
    distance.exact_ways_are_versions(a, b)
    if compare(a, b) is some(way) and way.distance == 0 and way.slide == (Slide { x: 0, y: 0 }) {
      prove way == distance.exact(way.symmetry)
    }
  }
}

proof fn centered_codes_read_back(layer: Pattern) {
  require is_legal(layer)

  claim decode(encode_centered(layer)) returns found
    and found == codes.to_pattern(Frame.of(layer), centered_codes(layer))
    and is_legal(found)

  frame = Frame.of(layer)
  centered = centered_codes(layer)
  centering.first_centered_is_canonical(frame, centered)
  margins.layers_stay_apart(layer.pallet, footprints(layer), frame.footprints(centered))
  prove is_record_of(encode_centered(layer), frame, centered)
}

// A centered record decodes to a layer at distance 0 from the one that was given, and no slide
// would make its margins more nearly equal.
pub proof fn centering_only_evens_the_margins(layer: Pattern) {
  claim if is_legal(layer) {
    decode(encode_centered(layer)) returns found
      and compare(layer, found) returns nearness
      and nearness?.distance == 0
      and margins.is_centered(found.pallet, footprints(found))
  }

  if is_legal(layer) {
    centered_codes_read_back(layer)
    distance.no_distance_exactly_if_one_layer(layer, decode(encode_centered(layer)))
  }
}

// So searching and grouping lose nothing by skipping the records that have another header.
internal proof fn comparable_records_share_header(a: [u8], b: [u8]) {
  require decode(a) succeeds, decode(b) succeeds

  claim if distance.are_comparable(decode(a), decode(b)) {
    record.header_of(a) == record.header_of(b)
  }

  (frame, first) = read_record(a)
  (_, second) = read_record(b)
  if distance.are_comparable(decode(a), decode(b)) {
    record.sizes_decide_header(a, b, frame, first, second)
  }
}
