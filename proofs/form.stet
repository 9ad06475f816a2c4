// The least list of codes stands for the pattern that format.stet calls canonical.

part of form

proof fn tidy_codes_are_tidy(frame: Frame, sorted: [Code]) {
  require symmetry.is_tidy(frame, sorted)

  claim format.is_tidy(codes.to_pattern(frame, sorted))
}

pub proof fn codes_keep_order(frame: Frame, a: [Code], b: [Code]) {
  require format.is_listed_before(
    codes.to_pattern(frame, a).placements,
    codes.to_pattern(frame, b).placements,
  )

  claim a < b
}

pub proof fn tidy_pattern_has_codes(layer: Pattern) {
  require format.is_tidy(layer), meaning.all_on_pallet(layer)

  claim codes.to_pattern(Frame.of(layer), codes.from_pattern(layer)) == layer
  claim codes.from_pattern(layer).sorted((a, b) => a < b)
}

// An earlier version would have had a lesser list of codes.
proof fn no_version_is_earlier(frame: Frame, least: [Code], other: Pattern) {
  require symmetry.is_canonical(frame, least)
  require format.is_tidy(other), are_alike(codes.to_pattern(frame, least), other)

  claim not format.is_listed_before(other.placements, codes.to_pattern(frame, least).placements)

  tidy_pattern_has_codes(other)
  others = codes.from_pattern(other)
  prove symmetry.is_tidy(frame, others)
  prove symmetry.is_version(frame, least, others)
  if format.is_listed_before(other.placements, codes.to_pattern(frame, least).placements) {
    codes_keep_order(frame, others, least)
  }
}

pub proof fn least_codes_are_canonical(frame: Frame, least: [Code]) {
  require symmetry.is_canonical(frame, least)

  claim format.is_canonical(codes.to_pattern(frame, least))

  layer = codes.to_pattern(frame, least)
  prove every other: Pattern {
    if format.is_tidy(other) and are_alike(layer, other) {
      not format.is_listed_before(other.placements, layer.placements)
    }
  } by {
    no_version_is_earlier(frame, least, other)
  }
}

proof fn patterns_keep_order(frame: Frame, a: [Code], b: [Code]) {
  require a < b, a.size == b.size

  claim format.is_listed_before(
    codes.to_pattern(frame, a).placements,
    codes.to_pattern(frame, b).placements,
  )
}

// If the codes aren't the least, the least ones give a version that's listed earlier.
pub proof fn only_least_codes_are_canonical(frame: Frame, sorted: [Code]) {
  require symmetry.is_tidy(frame, sorted)

  claim if format.is_canonical(codes.to_pattern(frame, sorted)) {
    symmetry.is_canonical(frame, sorted)
  }

  least = symmetry.least_image(frame, sorted)
  if least != sorted {
    meaning.versions_swap(frame.pallet, frame.footprints(sorted), frame.footprints(least))
    tidy_codes_are_tidy(frame, least)
    patterns_keep_order(frame, least, sorted)
  }
}
