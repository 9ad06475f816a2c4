// The bytes of a record. Numbers are little-endian, and bits are packed lowest first.
//
//   2 bytes each  the pallet's length and width, and the carton's longer and shorter sides
//   4 bytes       the number of cartons
//   each carton   1 bit that's set if it's crosswise, then x, then y
//   the rest      zeros, up to a whole byte
//
// x has just enough bits for the pallet's length less the carton's shorter side, which is as far
// as a carton can go, and y for the pallet's width less that side.

part proofs/record

import cursor/low_bits { bit_at, number_at }
import ./codes { Code, Frame, to_pattern, y_step }
import ./damage
import ./format
import ./pattern { Illegal, Rectangle, Side }

const header_size = 12

type Width = Int where 0 <= it <= 17

// Why a record is refused.
pub type Damaged =
  | truncated
  | trailing_bytes
  | bad_sides
  | too_many_cartons
  | unused_bits_set
  | illegal(Illegal)
  | not_canonical

Damaged is Shown {
  fn text(self) -> Text {
    match self {
      :truncated => "the record is cut short"
      :trailing_bytes => "there's more data after the record"
      :bad_sides => "a side is 0, or the carton's width is more than its length"
      :too_many_cartons => "the record has more cartons than its pallet can hold"
      :unused_bits_set => "the record's last byte has unused bits set"
      :illegal(problem) => "{problem}"
      :not_canonical => "the record isn't its pattern's canonical form"
    }
  }
}

// The bits for a carton's orientation and x. Together they're the part of its code below y.
fn low_width(frame: Frame) -> Width { 1 + frame.last_x().bit_width() }

fn y_width(frame: Frame) -> Width { frame.last_y().bit_width() }

fn record_size(frame: Frame, count: u32) -> Size {
  header_size + (Int(count) * (low_width(frame) + y_width(frame)) + 7) / 8
}

// The bit at which a carton's fields start.
spec fn start_of(frame: Frame, index: Int) -> Int {
  8 * header_size + index * (low_width(frame) + y_width(frame))
}

pub spec fn has_header(bytes: [u8], frame: Frame, count: Int) -> Bool {
  bytes.size >= header_size
    and little_endian(bytes[0..2]) == frame.pallet.length
    and little_endian(bytes[2..4]) == frame.pallet.width
    and little_endian(bytes[4..6]) == frame.carton.length
    and little_endian(bytes[6..8]) == frame.carton.width
    and little_endian(bytes[8..12]) == count
}

spec fn code_at(bytes: [u8], frame: Frame, index: Int) -> Int {
  start = start_of(frame, index)
  number_at(bytes, start, low_width(frame))
    + y_step * number_at(bytes, start + low_width(frame), y_width(frame))
}

// Whether the bytes are the record of these cartons, in the format at the top of this file.
pub spec fn spells(bytes: [u8], frame: Frame, codes: [Code]) -> Bool {
  end = start_of(frame, codes.size)
  has_header(bytes, frame, codes.size)
    and bytes.size == (end + 7) / 8
    and every i in 0..codes.size { code_at(bytes, frame, i) == codes[i] }
    and number_at(bytes, end, 8 * bytes.size - end) == 0
}

// Returns the record of these cartons.
pub fn pack(frame: Frame, codes: [Code]) -> List<u8> {
  proved require frame.holds(codes) and codes.size < 1 << 32

  claim spells(result, frame, codes)

  count = u32(codes.size)
  header = new_header(frame, count, room: record_size(frame, count))

  low = low_width(frame)
  high = y_width(frame)
  var writer = low_bits.Writer.append_to(header)
  for index, code in codes {
    invariant writer.position() == start_of(frame, index)
    invariant every i in 0..index { written_code(writer, frame, i) == codes[i] }

    spec before = writer
    put_carton(edit writer, code, low, high)
    proof fields_fit(frame, code)
    prove every i in 0..index { written_code(writer, frame, i) == codes[i] } by {
      written_code_stays(before, writer, frame, i, index)
    }
  }

  spec unpadded = writer
  writer.align()
  prove every i in 0..count { code_at(writer.out, frame, i) == codes[i] } by {
    written_code_reads_back(unpadded, writer, frame, i, count)
  }

  proof padding_is_zero(unpadded, writer)
  writer.finish()
}

// Returns the bytes that a record with these sizes and this count begins with, in a list that has
// room for as many as are asked for.
pub inline fn new_header(frame: Frame, count: u32, room: Size = header_size) -> List<u8> {
  claim result.size == header_size and has_header(result, frame, count)

  var header = List<u8>()
  header.reserve(room)
  header.put_le16(u16(frame.pallet.length))
  header.put_le16(u16(frame.pallet.width))
  header.put_le16(u16(frame.carton.length))
  header.put_le16(u16(frame.carton.width))
  header.put_le32(count)
  header
}

inline fn put_carton(edit writer: low_bits.Writer, code: Code, low: Width, high: Width) {
  spec start = (old writer).position()

  claim writer.out.starts_with(old writer.out) and writer.extends(old writer)
  claim writer.position() == start + low + high
  claim writer.number_at(start, low) == code % y_step % pow2(low)
  claim writer.number_at(start + low, high) == code / y_step % pow2(high)

  writer.put(code % y_step, low)
  spec between = writer
  writer.put(code / y_step, high)
  proof written_number_stays(between, writer, start, low)
}

// Returns what a record's fields hold. It doesn't look at where the cartons lie.
pub fn unpack(bytes: [u8]) -> (Frame, List<Code>) fails Damaged {
  claim if succeeds {
    spells(bytes, result.0, result.1) and result.1.size <= result.0.max_cartons()
  }

  claim if fails problem { damage.is_in(problem, bytes) }
  claim every frame: Frame {
    every codes: List<Code> {
      if spells(bytes, frame, codes) and codes.size <= frame.max_cartons() { succeeds }
    }
  }

  // Each code takes memory, so a record has to pay a byte for each but the first few.
  claim if succeeds { result.1.size <= max(bytes.size, 64) }

  if bytes.size < header_size { fail :truncated }
  pallet = Rectangle { length: side_at(bytes, 0), width: side_at(bytes, 2) }
  carton = Rectangle { length: side_at(bytes, 4), width: side_at(bytes, 6) }
  if carton.width > carton.length { fail :bad_sides }
  frame = Frame { pallet, carton }
  proof widths_follow_format(frame)

  // These come before any allocation, so that a false count can't fill the caller's memory. The
  // record's size isn't enough to go by, since a carton may take just one bit of it.
  count = bytes.load_le32(8)
  if bytes.size < record_size(frame, count) { fail :truncated }
  if bytes.size > record_size(frame, count) { fail :trailing_bytes }
  proof surplus_has_no_room(frame, count)
  if count > frame.max_cartons() { fail :too_many_cartons }

  low = low_width(frame)
  high = y_width(frame)
  var codes = List<Code>(), position = 8 * header_size
  codes.reserve(count)
  for index in 0..count {
    invariant position == start_of(frame, index) and codes.size == index

    codes.push(field_at(bytes, position, low) + y_step * field_at(bytes, position + low, high))
    position += low + high
  }

  if field_at(bytes, position, 8 * bytes.size - position) != 0 { fail :unused_bits_set }
  (frame, codes)
}

// Returns the bytes that hold a record's sizes and its number of cartons.
pub fn header_bytes(bytes: [u8]) -> [u8] { bytes.first_items(header_size) }

fn side_at(bytes: [u8], at: Size) -> Side fails Damaged {
  require at + 2 <= bytes.size

  Side.of(bytes.load_le16(at)) else fail :bad_sides
}

inline fn field_at(bytes: [u8], position: Size, width: Width) -> Int {
  claim result == number_at(bytes, position, width) and 0 <= result < 1 << width

  word = low_bits.peek_at(bytes, position)
  proof low_bits.buffer_has_number(word, bytes, position, 64 - (position & 7), width)
  Int(word & ((u64(1) << width) - 1))
}
