// Lemmas about the bits of a record.

part of record

// `code_at`, for bits that are still in a writer.
spec fn written_code(writer: low_bits.Writer, frame: Frame, index: Int) -> Int {
  start = start_of(frame, index)
  writer.number_at(start, low_width(frame))
    + y_step * writer.number_at(start + low_width(frame), y_width(frame))
}

// A carton that's on the pallet loses no bits to its fields' widths.
proof fn fields_fit(frame: Frame, code: Code) {
  require frame.is_on_pallet(code)

  claim code % y_step < pow2(low_width(frame)) and code / y_step < pow2(y_width(frame))
}

proof fn written_number_stays(
  before: low_bits.Writer,
  after: low_bits.Writer,
  start: Int,
  width: Int,
) {
  require after.extends(before), 0 <= start, start + width <= before.position()

  claim after.number_at(start, width) == before.number_at(start, width)
}

proof fn written_code_stays(
  before: low_bits.Writer,
  after: low_bits.Writer,
  frame: Frame,
  index: Int,
  count: Int,
) {
  require after.extends(before), 0 <= index < count, before.position() == start_of(frame, count)

  claim written_code(after, frame, index) == written_code(before, frame, index)

  written_number_stays(before, after, start_of(frame, index) + low_width(frame), y_width(frame))
}

proof fn written_code_reads_back(
  before: low_bits.Writer,
  padded: low_bits.Writer,
  frame: Frame,
  index: Int,
  count: Int,
) {
  require padded.is_padding_of(before), padded.out.size == (before.position() + 7) / 8
  require 0 <= index < count, before.position() == start_of(frame, count)

  claim code_at(padded.out, frame, index) == written_code(before, frame, index)

  start = start_of(frame, index)
  low = low_width(frame)
  low_bits.written_number_reads_back(
    padded.out, before.out, before.out.size, before.buffer, start, low,
  )
  low_bits.written_number_reads_back(
    padded.out,
    before.out,
    before.out.size,
    before.buffer,
    start + low,
    y_width(frame),
  )
}

proof fn padding_is_zero(before: low_bits.Writer, padded: low_bits.Writer) {
  require padded.is_padding_of(before), padded.out.size == (before.position() + 7) / 8

  claim number_at(padded.out, before.position(), 8 * padded.out.size - before.position()) == 0

  low_bits.same_bits_give_same_number(
    padded.out,
    before.position(),
    [],
    0,
    8 * padded.out.size - before.position(),
  )
}

// A record holds only one layer.
pub proof fn one_layer_per_record(
  bytes: [u8],
  frame: Frame,
  codes: [Code],
  other_frame: Frame,
  others: [Code],
) {
  require spells(bytes, frame, codes), spells(bytes, other_frame, others)

  claim frame == other_frame and codes == others
}

// A layer has only one record, since no bit is left free.
pub proof fn one_record_per_layer(a: [u8], b: [u8], frame: Frame, codes: [Code]) {
  require spells(a, frame, codes), spells(b, frame, codes)

  claim a == b

  end = start_of(frame, codes.size)
  same_codes_have_same_bits(a, b, frame, codes.size)
  same_number_has_same_bits(a, b, end, 8 * a.size - end)
  prove every at in header_size..a.size { a[at] == b[at] } by {
    low_bits.same_bits_give_same_number(a, 8 * at, b, 8 * at, 8)
    low_bits.byte_is_number(a, at)
    low_bits.byte_is_number(b, at)
  }
}

spec fn same_bits(a: [u8], b: [u8], start: Int, end: Int) -> Bool {
  every at in start..end { bit_at(a, at) == bit_at(b, at) }
}

proof fn same_number_has_same_bits(a: [u8], b: [u8], start: Int, width: Int) {
  require number_at(a, start, width) == number_at(b, start, width)
  decreases max(width, 0)

  claim same_bits(a, b, start, start + width)

  if width > 0 { same_number_has_same_bits(a, b, start + 1, width - 1) }
}

proof fn same_codes_have_same_bits(a: [u8], b: [u8], frame: Frame, count: Int) {
  require 0 <= count, every i in 0..count { code_at(a, frame, i) == code_at(b, frame, i) }
  decreases count

  claim same_bits(a, b, 8 * header_size, start_of(frame, count))

  if count > 0 {
    start = start_of(frame, count - 1)
    same_codes_have_same_bits(a, b, frame, count - 1)
    pow2_grows(low_width(frame), 17)
    same_number_has_same_bits(a, b, start, low_width(frame))
    same_number_has_same_bits(a, b, start + low_width(frame), y_width(frame))
  }
}

// More cartons than `max_cartons` would cover more cells than the pallet has.
proof fn surplus_has_no_room(frame: Frame, count: Int) {
  claim if count > frame.max_cartons() {
    count * (frame.carton.length * frame.carton.width) > frame.pallet.length * frame.pallet.width
  }

  // Even squares of the carton's shorter side, one for each cell at which it can start, would cover
  // the pallet when laid edge to edge.
  side = frame.carton.width
  along = (frame.last_x() + 1) * side
  across = (frame.last_y() + 1) * side
  prove along * across >= frame.pallet.length * frame.pallet.width
}

proof fn widths_follow_format(frame: Frame) {
  claim low_width(frame) == 1 + format.bits_for(frame.pallet.length - frame.carton.width)
  claim y_width(frame) == format.bits_for(frame.pallet.width - frame.carton.width)
}

// `spells` takes its widths from the code, so this ties it to the format, which doesn't.
pub proof fn spelling_follows_format(bytes: [u8], frame: Frame, codes: [Code]) {
  require spells(bytes, frame, codes)

  claim format.holds(bytes, to_pattern(frame, codes))

  widths_follow_format(frame)
}

pub proof fn sizes_decide_header(a: [u8], b: [u8], frame: Frame, count: Int) {
  require has_header(a, frame, count), has_header(b, frame, count)

  claim header_bytes(a) == header_bytes(b)
}
