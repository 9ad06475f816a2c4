// The bytes of a record. Numbers are little-endian, and bits are packed lowest first.
//
//   2 bytes each  the pallet's length and width, and the carton's longer and shorter sides
//   4 bytes       the number of cartons
//   each carton   1 bit that's set if it's crosswise, then x, then y
//   the rest      zeros, up to a whole byte
//
// x has just enough bits for the pallet's length less the carton's shorter side, which is as far
// as a carton can go, and y for the pallet's width less that side.

import cursor/low_bits
import ./codes { Code, Frame, y_step }

const header_size = 12

type Width = Int where 0 <= it <= 17

// The bits for a carton's orientation and x. Together they're the part of its code below y.
fn low_width(frame: Frame) -> Width {
  1 + max(frame.pallet.length - frame.carton.width, 0).bit_width()
}

fn y_width(frame: Frame) -> Width { max(frame.pallet.width - frame.carton.width, 0).bit_width() }

fn record_size(frame: Frame, count: u32) -> Size {
  header_size + (Int(count) * (low_width(frame) + y_width(frame)) + 7) / 8
}

// Returns the record of these cartons, which have to be on the pallet.
pub fn pack(frame: Frame, codes: [Code]) -> List<u8> {
  count = u32(codes.size)
  var header = List<u8>()
  header.reserve(record_size(frame, count))
  header.put_le16(u16(frame.pallet.length))
  header.put_le16(u16(frame.pallet.width))
  header.put_le16(u16(frame.carton.length))
  header.put_le16(u16(frame.carton.width))
  header.put_le32(count)

  low = low_width(frame)
  high = y_width(frame)
  var writer = low_bits.Writer.append_to(header)
  for code in codes {
    writer.put(code % y_step, low)
    writer.put(code / y_step, high)
  }

  writer.finish()
}
