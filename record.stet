// The bytes of a record. Numbers are little-endian, and bits are packed lowest first.
//
//   2 bytes each  the pallet's length and width, and the carton's longer and shorter sides
//   4 bytes       the number of cartons
//   each carton   1 bit that's set if it's crosswise, then x, then y
//   the rest      zeros, up to a whole byte
//
// x has just enough bits for the pallet's length less the carton's shorter side, which is as far
// as a carton can go, and y for the pallet's width less that side.

import cursor/low_bits
import ./codes { Code, Frame, y_step }
import ./pattern { Illegal, Rectangle, Side }

const header_size = 12

type Width = Int where 0 <= it <= 17

// Why a record is refused.
pub type Damaged =
  | truncated
  | trailing_bytes
  | bad_sides
  | unused_bits_set
  | illegal(Illegal)
  | not_canonical

Damaged is Shown {
  fn text(self) -> Text {
    match self {
      :truncated => "the record is cut short"
      :trailing_bytes => "there's more data after the record"
      :bad_sides => "a side is 0, or the carton's width is more than its length"
      :unused_bits_set => "the record's last byte has unused bits set"
      :illegal(problem) => "{problem}"
      :not_canonical => "the record isn't its pattern's canonical form"
    }
  }
}

// The bits for a carton's orientation and x. Together they're the part of its code below y.
fn low_width(frame: Frame) -> Width {
  1 + max(frame.pallet.length - frame.carton.width, 0).bit_width()
}

fn y_width(frame: Frame) -> Width { max(frame.pallet.width - frame.carton.width, 0).bit_width() }

fn record_size(frame: Frame, count: u32) -> Size {
  header_size + (Int(count) * (low_width(frame) + y_width(frame)) + 7) / 8
}

// Returns the record of these cartons, which have to be on the pallet.
pub fn pack(frame: Frame, codes: [Code]) -> List<u8> {
  count = u32(codes.size)
  var header = List<u8>()
  header.reserve(record_size(frame, count))
  header.put_le16(u16(frame.pallet.length))
  header.put_le16(u16(frame.pallet.width))
  header.put_le16(u16(frame.carton.length))
  header.put_le16(u16(frame.carton.width))
  header.put_le32(count)

  low = low_width(frame)
  high = y_width(frame)
  var writer = low_bits.Writer.append_to(header)
  for code in codes {
    writer.put(code % y_step, low)
    writer.put(code / y_step, high)
  }

  writer.finish()
}

// Returns what a record's fields hold. It doesn't look at where the cartons lie.
pub fn unpack(bytes: [u8]) -> (Frame, List<Code>) fails Damaged {
  if bytes.size < header_size { fail :truncated }
  pallet = Rectangle { length: side_at(bytes, 0), width: side_at(bytes, 2) }
  carton = Rectangle { length: side_at(bytes, 4), width: side_at(bytes, 6) }
  if carton.width > carton.length { fail :bad_sides }
  frame = Frame { pallet, carton }

  // This comes before any allocation, so that a false count can't fill the caller's memory.
  count = bytes.load_le32(8)
  if bytes.size < record_size(frame, count) { fail :truncated }
  if bytes.size > record_size(frame, count) { fail :trailing_bytes }

  low = low_width(frame)
  high = y_width(frame)
  var reader = low_bits.reader(bytes[header_size..])
  var codes = List<Code>()
  codes.reserve(count)
  for _ in 0..count {
    below_y = read_field(edit reader, low)
    codes.push(read_field(edit reader, high) * y_step + below_y)
  }

  if reader.align() != 0 { fail :unused_bits_set }
  (frame, codes)
}

fn side_at(bytes: [u8], at: Size) -> Side fails Damaged {
  Side.of(bytes.load_le16(at)) else fail :bad_sides
}

inline fn read_field(edit reader: low_bits.Reader, width: Width) -> Int fails Damaged {
  reader.unsigned(width) catch _ { fail :truncated }
}
