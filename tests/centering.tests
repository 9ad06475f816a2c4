import palletprint { Illegal, Library, Pattern, compare, decode, encode, encode_centered }
import ./model
import ./samples {
  Sketch, Sprawl, across, along, corner, crosswise_grid, everyday, family, gapped, key_from, middle,
  pair, size, small,
}

const off_center = crosswise_grid([7, 287, 567, 847], [33, 413])

test "a layer gives one centered record wherever it's drawn, and only if that's asked for" {
  expect encode_centered(each(corner, off_center, middle)) == encode(middle)
  expect encode(corner) != encode(middle)
}

test "the gaps between cartons stay" {
  expect encode_centered(gapped) == encode(crosswise_grid([37, 319, 601, 883], [19, 401]))
}

test "each margin is measured to the carton that's nearest to its edge" {
  expect encode_centered(everyday([along(0, 0), across(380, 0), along(0, 280)]))
    == encode(everyday([along(270, 120), across(650, 120), along(270, 400)]))
}

test "a full layer and an empty one give their usual records" {
  full = Pattern { ..crosswise_grid([0, 400, 800], [0, 400]), carton: size(400, 400) }
  layer = each(full, everyday([]), Pattern { ..everyday([]), carton: size(2000, 3000) })
  expect encode_centered(layer) == encode(layer)
}

test "an illegal pattern is refused, even if a slide would bring it onto the pallet" {
  expect encode_centered(pair(379)) fails :overlap(_)
  expect encode_centered(everyday([along(-10, 0)])) fails :off_pallet(0)
  expect encode_centered(everyday([
    along(0, 0),
    along(Int.max_value(), Int.min_value()),
  ])) fails :off_pallet(1)
}

test "a library merges the centered records of one layer" {
  var library = Library.new(key_from(0))
  expect library.add_record(encode_centered(corner)) == :added(0)
  expect library.add_record(encode_centered(off_center)) == :duplicate(0)
  expect library.add_record(encode_centered(gapped)) == :added(1)
  expect library.find(middle) == 0
  expect library.find(corner) is none
}

test "a slide may cross half of the largest pallet" {
  edge = Pattern {
    pallet: size(65_535, 65_535),
    carton: size(1, 1),
    placements: [along(65_534, 0)],
  }

  expect encode_centered(edge) == encode(Pattern { ..edge, placements: [along(32_767, 32_767)] })
}

test "a spare cell goes the same way, however the layer is flipped" {
  // This leaves 3 cells free along the pallet and 1 across it, so four slides are equally good.
  layer = small([along(0, 0), across(3, 1)])
  for version in model.four_versions(layer) {
    expect decode(encode_centered(version)) == small([along(1, 0), across(4, 1)])
  }

  // So a layer may move, though its margins were as even as they could be.
  expect encode_centered(model.slid(layer, 2, 0)) != encode(model.slid(layer, 2, 0))
}

test "a centered layer that's moved by a cell gets another id, and grouping finds the two" {
  layer = Pattern { ..everyday([along(273, 213), across(648, 213)]), carton: size(375, 280) }
  record = encode_centered(layer)
  expect decode(record) == Pattern { ..layer, placements: [along(272, 212), across(647, 212)] }

  var library = Library.new(key_from(0))
  expect library.add(layer) == :added(0)
  expect library.add_record(record) == :added(1)
  expect library.group(0) == [[0, 1]]
}

test "centering matches the model, wherever the layer is drawn" (sketch: Sketch) {
  record = model.packed(model.centered(sketch.legal()))
  for drawing in model.every_drawing(sketch.legal()) { expect encode_centered(drawing) == record }
}

test "centering matches the model, however the layer is described" (seed: u64) {
  layer = family(seed, 1)[0]
  record = model.packed(model.centered(layer))
  for version in model.four_versions(layer) {
    relisted = model.renamed(Pattern { ..version, placements: version.placements.reversed() })
    expect encode_centered(version) == record and encode_centered(relisted) == record
  }
}

test "a centered layer of any size is the one that was given, with even margins" (sprawl: Sprawl) {
  record = encode_centered(sprawl.legal())
  layer = decode(record)
  expect compare(sprawl.legal(), layer)?.distance == 0
  (ends, sides) = model.unevenness(layer)
  expect ends <= 1 and sides <= 1
  expect encode_centered(layer) == record
}

fn refusal(call: fn() -> List<u8> fails Illegal) -> Illegal? {
  _ = call() catch problem { return problem }
  none
}

test "centering refuses just what encoding does, for the same reason" (sketch: Sketch) {
  expect refusal(() => encode_centered(sketch.raw())) == refusal(() => encode(sketch.raw()))
}
