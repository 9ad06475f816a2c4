// Why the canonical form on the trimmed pallet is the first of all the centered ones.

part of centering

// The rectangle that the margins leave.
spec fn inside(pallet: Rectangle, ends: Margins, sides: Margins) -> Footprint {
  Footprint {
    x_start: ends.near,
    x_end: pallet.length - ends.far,
    y_start: sides.near,
    y_end: pallet.width - sides.far,
  }
}

// Whether at most one cell was cut from the pallet's length, and one from its width.
spec fn is_trimmed(frame: Frame, trimmed: Frame) -> Bool {
  trimmed.carton == frame.carton
    and 0 <= frame.pallet.length - trimmed.pallet.length <= 1
    and 0 <= frame.pallet.width - trimmed.pallet.width <= 1
}

spec fn has_equal_margins(frame: Frame, codes: [Code]) -> Bool {
  box = outline(frame.footprints(codes))
  codes.size > 0
    and box.x_start + box.x_end == frame.pallet.length
    and box.y_start + box.y_end == frame.pallet.width
}

proof fn slid_codes_are_tidy(
  frame: Frame,
  trimmed: Frame,
  sorted: [Code],
  slide: Slide,
  slid: [Code],
) {
  require is_trimmed(frame, trimmed), is_tidy(frame, sorted), none_overlap(frame.footprints(sorted))
  require every code in sorted {
    trimmed.footprint(code).slid(slide).is_inside(trimmed.pallet)
  }

  require slid == slide_all(trimmed, sorted, slide)

  claim is_tidy(trimmed, slid) and none_overlap(trimmed.footprints(slid))
  claim trimmed.footprints(slid) == all_slid(frame.footprints(sorted), slide)

  codes.count_is_limited(trimmed, slid)
}

// A symmetry of the trimmed pallet is one of the whole pallet, and then a slide.
spec fn untrimmed(frame: Frame, trimmed: Frame, symmetry: Symmetry) -> Move {
  slide = Slide {
    x: if symmetry.reverses_x { trimmed.pallet.length - frame.pallet.length } else { 0 },
    y: if symmetry.reverses_y { trimmed.pallet.width - frame.pallet.width } else { 0 },
  }

  Move { symmetry, slide }
}

proof fn trimming_keeps_the_layer(
  frame: Frame,
  trimmed: Frame,
  sorted: [Code],
  slide: Slide,
  slid: [Code],
  least: [Code],
) {
  require is_trimmed(frame, trimmed), none_overlap(frame.footprints(sorted))
  require trimmed.footprints(slid) == all_slid(frame.footprints(sorted), slide)
  require frame.holds(sorted), trimmed.holds(slid), trimmed.holds(least)
  require has_equal_margins(trimmed, slid), symmetry.is_version(trimmed, slid, least)

  claim are_one_layer(frame.pallet, frame.footprints(sorted), frame.footprints(least))
  claim has_equal_margins(trimmed, least) and none_overlap(frame.footprints(least))

  (first, between, last) =
    (frame.footprints(sorted), trimmed.footprints(slid), frame.footprints(least))
  prove trimmed.footprints(least) == last
  prove leads_to(frame.pallet, first, Move { symmetry: :unchanged, slide }, between)
  prove every flip: Symmetry {
    if is_permutation(all_moved(trimmed.pallet, between, flip), last) {
      leads_to(frame.pallet, between, untrimmed(frame, trimmed, flip), last)
        and outline(last) == outline(between)
    }
  } by {
    move = untrimmed(frame, trimmed, flip)
    prove all_slid(all_moved(frame.pallet, between, flip), move.slide)
      == all_moved(trimmed.pallet, between, flip)
    margins.outline_follows(frame.pallet, between, move, last)
  }

  margins.layers_chain(frame.pallet, first, between, last)
  margins.layers_stay_apart(frame.pallet, first, last)
}

// Any other centered version has a spare cell in a near margin, or none. Sliding it back makes no
// code greater, and gives one of the versions on the trimmed pallet.
proof fn no_centered_version_is_earlier(
  frame: Frame,
  trimmed: Frame,
  least: [Code],
  move: Move,
  other: List<Code>,
) {
  require is_trimmed(frame, trimmed),
    is_canonical(trimmed, least),
    has_equal_margins(trimmed, least)
  require is_tidy(frame, other), none_overlap(frame.footprints(other))
  require is_centered(frame.pallet, frame.footprints(other))
  require leads_to(frame.pallet, frame.footprints(least), move, frame.footprints(other))

  claim not (other < least)

  (ours, theirs) = (frame.footprints(least), frame.footprints(other))
  prove trimmed.footprints(least) == ours
  margins.outline_follows(frame.pallet, ours, move, theirs)
  margins.centered_is_within_one(frame.pallet, theirs)
  slide = Slide {
    x: outline(ours).x_start - outline(theirs).x_start,
    y: outline(ours).y_start - outline(theirs).y_start,
  }

  prove -1 <= slide.x <= 0 and -1 <= slide.y <= 0
  prove outline(theirs).slid(slide) == outline(ours)
  back = slide_all(trimmed, other, slide)
  slid_codes_are_tidy(frame, trimmed, other, slide, back)
  moved = all_slid(all_moved(frame.pallet, ours, move.symmetry), move.slide)
  permutation_map(moved, theirs, carton => carton.slid(slide))
  prove all_slid(moved, slide) == all_moved(trimmed.pallet, ours, move.symmetry)

  // So it doesn't come before the least of those.
  prove not (back < least)

  // And `other` doesn't come before it.
  if slide.x == 0 and slide.y == 0 { prove back == other } else { prove back[0] < other[0] }
}

proof fn least_on_trimmed_is_first(frame: Frame, trimmed: Frame, least: [Code]) {
  require is_trimmed(frame, trimmed),
    is_canonical(trimmed, least),
    has_equal_margins(trimmed, least)
  require none_overlap(frame.footprints(least))

  claim is_first_centered(frame, least)

  cartons = frame.footprints(least)
  codes.count_is_limited(frame, least)
  margins.centered_is_within_one(frame.pallet, cartons)
  prove every other: List<Code> {
    every move: Move {
      if is_tidy(frame, other)
          and is_centered(frame.pallet, frame.footprints(other))
          and leads_to(frame.pallet, cartons, move, frame.footprints(other)) {
        not (other < least)
      }
    }
  } by {
    margins.layers_stay_apart(frame.pallet, cartons, frame.footprints(other))
    no_centered_version_is_earlier(frame, trimmed, least, move, other)
  }
}

// A layer's versions are all centered if it is, so the first centered one is canonical.
pub proof fn first_centered_is_canonical(frame: Frame, least: [Code]) {
  require is_first_centered(frame, least)

  claim is_canonical(frame, least)

  cartons = frame.footprints(least)
  prove every other: List<Code> {
    if is_tidy(frame, other) and symmetry.is_version(frame, least, other) { not (other < least) }
  } by {
    margins.versions_are_one_layer(frame.pallet, cartons, frame.footprints(other))
    margins.versions_stay_centered(frame.pallet, cartons, frame.footprints(other))
  }
}
