// The laws that relate several of the package's calls.

part of palletprint

// All four symmetries of a pattern give the same bytes, and no other pattern gives them.
pub proof fn same_bytes_exactly_if_alike(a: Pattern, b: Pattern) {
  claim if is_legal(a) and is_legal(b) { (encode(a) == encode(b)) == are_alike(a, b) }

  if is_legal(a) and is_legal(b) {
    frame = Frame.of(a)
    least_a = canonical_codes(a)
    least_b = canonical_codes(b)
    cartons_a = frame.footprints(least_a)
    cartons_b = Frame.of(b).footprints(least_b)
    if are_alike(a, b) {
      // The two canonical forms are versions of each other, so they're equal.
      meaning.versions_swap(a.pallet, footprints(a), cartons_a)
      meaning.versions_chain(a.pallet, cartons_a, footprints(b), cartons_b)
      symmetry.one_canonical_version(frame, least_a, least_b)

      // And the format leaves no choice in how to write them.
      record.one_record_per_layer(encode(a), encode(b), frame, least_a)
    } else if encode(a) == encode(b) {
      // Both patterns would be versions of the one layer that those bytes hold.
      record.one_layer_per_record(encode(a), frame, least_a, Frame.of(b), least_b)
    }
  }
}

// A record is the pattern's canonical form, in exactly the format that README.md gives.
pub proof fn records_follow_format(layer: Pattern) {
  claim if is_legal(layer) { format.holds(encode(layer), canonical(layer)) }

  if is_legal(layer) {
    record.spelling_follows_format(encode(layer), Frame.of(layer), canonical_codes(layer))
  }
}

// Decoding a pattern's record gives back its canonical form.
pub proof fn decoding_undoes_encoding(layer: Pattern) {
  claim if is_legal(layer) { decode(encode(layer)) == canonical(layer) }

  if is_legal(layer) {
    frame = Frame.of(layer)
    least = canonical_codes(layer)
    meaning.versions_stay_apart(layer.pallet, footprints(layer), frame.footprints(least))
  }
}

// Encoding what was decoded gives the same bytes. So `decode` refuses all that `encode` can't
// write.
pub proof fn encoding_undoes_decoding(bytes: [u8]) {
  claim if decode(bytes) returns layer { encode(layer) == bytes }

  if read_record(bytes) returns found {
    (frame, stored) = found
    layer = codes.to_pattern(frame, stored)

    // `decode` has made all of `encode`'s checks, and the layer is already canonical.
    prove is_legal(layer)
    symmetry.one_canonical_version(frame, stored, canonical_codes(layer))
    record.one_record_per_layer(encode(layer), bytes, frame, stored)
  }
}

// There's only one best way, so each match that a search lists is just what `compare` gives.
pub proof fn comparing_gives_the_best_way(a: Pattern, b: Pattern, way: Nearness) {
  claim if is_legal(a) and is_legal(b) and distance.is_best(a, b, way) { compare(a, b) == way }
}

// Whether two patterns are near, and their distance, don't depend on which comes first.
pub proof fn distance_ignores_order(a: Pattern, b: Pattern) {
  claim if is_legal(a) and is_legal(b) { compare(a, b)?.distance == compare(b, a)?.distance }

  if is_legal(a) and is_legal(b) {
    if compare(a, b) is some(way) { distance.ways_reverse(a, b, way) }
    if compare(b, a) is some(way) { distance.ways_reverse(b, a, way) }
  }
}

// Nor do they depend on how either pattern is flipped, turned half around or listed.
pub proof fn distance_ignores_version(a: Pattern, version: Pattern, b: Pattern) {
  claim if is_legal(a) and is_legal(b) and are_alike(a, version) {
    compare(version, b)?.distance == compare(a, b)?.distance
      and compare(b, version)?.distance == compare(b, a)?.distance
  }

  if is_legal(a) and is_legal(b) and are_alike(a, version) {
    meaning.alike_is_legal(a, version)
    meaning.versions_swap(a.pallet, footprints(a), footprints(version))
    if compare(a, b) is some(way) { distance.versions_reach_as_far(a, version, b, way) }
    if compare(version, b) is some(way) { distance.versions_reach_as_far(version, a, b, way) }
    distance_ignores_order(a, b)
  }
}

// The distance is 0 with no slide exactly when they're the same pattern.
pub proof fn no_distance_or_slide_exactly_if_same(a: Pattern, b: Pattern) {
  claim if is_legal(a) and is_legal(b) {
    is_same(a, b)
      == (compare(a, b) is some(way) and way.distance == 0 and way.slide == Slide { x: 0, y: 0 })
  }

  if is_legal(a) and is_legal(b) {
    distance.exact_ways_are_versions(a, b)
    if compare(a, b) is some(way) and way.distance == 0 and way.slide == (Slide { x: 0, y: 0 }) {
      prove way == distance.exact(way.symmetry)
    }
  }
}

proof fn centered_codes_read_back(layer: Pattern) {
  require is_legal(layer)

  claim decode(encode_centered(layer)) returns found
    and found == codes.to_pattern(Frame.of(layer), centered_codes(layer))
    and is_legal(found)

  frame = Frame.of(layer)
  centered = centered_codes(layer)
  centering.first_centered_is_canonical(frame, centered)
  margins.layers_stay_apart(layer.pallet, footprints(layer), frame.footprints(centered))
  prove reading.is_record_of(encode_centered(layer), frame, centered)
}

// A centered record decodes to a layer at distance 0 from the one that was given, and no slide
// would make its margins more nearly equal.
pub proof fn centering_only_evens_the_margins(layer: Pattern) {
  claim if is_legal(layer) {
    decode(encode_centered(layer)) returns found
      and compare(layer, found) returns nearness
      and nearness?.distance == 0
      and margins.is_centered(found.pallet, footprints(found))
  }

  if is_legal(layer) {
    centered_codes_read_back(layer)
    distance.no_distance_exactly_if_one_layer(layer, decode(encode_centered(layer)))
  }
}

// Where a layer was drawn makes no difference to its centered record, and nor does how it's flipped
// or listed. No other layer has that record.
pub proof fn same_centered_bytes_exactly_if_no_distance(a: Pattern, b: Pattern) {
  claim if is_legal(a) and is_legal(b) {
    (encode_centered(a) == encode_centered(b)) == (compare(a, b)?.distance == 0)
  }

  if is_legal(a) and is_legal(b) {
    frame = Frame.of(a)
    (first_a, first_b) = (centered_codes(a), centered_codes(b))
    (cartons_a, cartons_b) = (frame.footprints(first_a), Frame.of(b).footprints(first_b))
    distance.no_distance_exactly_if_one_layer(a, b)
    prove (compare(a, b)?.distance == 0) == distance.are_within(a, b, 0)
    if distance.are_within(a, b, 0) {
      // Each is a way to center the other, and neither comes before the other.
      margins.layers_swap(a.pallet, footprints(a), cartons_a)
      margins.layers_chain(a.pallet, cartons_a, footprints(a), footprints(b))
      margins.layers_chain(a.pallet, cartons_a, footprints(b), cartons_b)
      margins.layers_swap(a.pallet, cartons_a, cartons_b)
      prove first_a == first_b

      // And the format leaves no choice in how to write them.
      record.one_record_per_layer(encode_centered(a), encode_centered(b), frame, first_a)
    } else if encode_centered(a) == encode_centered(b) {
      record.one_layer_per_record(encode_centered(a), frame, first_a, Frame.of(b), first_b)
      margins.layers_swap(a.pallet, footprints(b), cartons_b)
      margins.layers_chain(a.pallet, footprints(a), cartons_a, footprints(b))
    }
  }
}

// Of all the ways to center a layer, its record holds the one that's listed first. So a change to
// the code can't give a spare cell to another margin.
pub proof fn centering_takes_the_first_way(layer: Pattern, other: Pattern) {
  claim if is_legal(layer)
      and is_legal(other)
      and distance.are_within(layer, other, 0)
      and margins.is_centered(other.pallet, footprints(other))
      and format.is_tidy(other) {
    not format.is_listed_before(other.placements, decode(encode_centered(layer)).placements)
  }

  if is_legal(layer)
      and is_legal(other)
      and distance.are_within(layer, other, 0)
      and format.is_tidy(other) {
    frame = Frame.of(layer)
    first = centered_codes(layer)
    centered_codes_read_back(layer)
    distance.no_distance_exactly_if_one_layer(layer, other)
    margins.layers_swap(layer.pallet, footprints(layer), frame.footprints(first))
    margins.layers_chain(
      layer.pallet,
      frame.footprints(first),
      footprints(layer),
      footprints(other),
    )
    form.tidy_pattern_has_codes(other)
    others = codes.from_pattern(other)
    prove symmetry.is_tidy(frame, others)
    if format.is_listed_before(other.placements, codes.to_pattern(frame, first).placements) {
      form.codes_keep_order(frame, others, first)
    }
  }
}

// Centering refuses a pattern just as encoding does.
pub proof fn centering_refuses_as_encoding_does(layer: Pattern) {
  claim if encode(layer) fails problem { encode_centered(layer) fails same and same == problem }
}

// A layer with no cartons gives its usual record.
pub proof fn centering_leaves_an_empty_layer(layer: Pattern) {
  claim if layer.placements.is_empty() { encode_centered(layer) == encode(layer) }
}
