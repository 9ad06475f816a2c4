// What each reason for refusing a record says about its bytes. It calls none of the code that it
// judges.

import cursor/low_bits { number_at }
import ./format { bits_for }
import ./meaning { is_true_of }
import ./pattern { Pattern }
import ./record { Damaged }

spec data Header {
  pallet_length: Int,
  pallet_width: Int,
  carton_length: Int,
  carton_width: Int,
  count: Int,
}

spec fn header_of(bytes: [u8]) -> Header? {
  if bytes.size < 12 { return none }
  Header {
    pallet_length: little_endian(bytes[0..2]),
    pallet_width: little_endian(bytes[2..4]),
    carton_length: little_endian(bytes[4..6]),
    carton_width: little_endian(bytes[6..8]),
    count: little_endian(bytes[8..12]),
  }
}

spec fn Header.has_good_sides(self) -> Bool {
  0 < @pallet_length and 0 < @pallet_width and 0 < @carton_width <= @carton_length
}

spec fn Header.pallet_area(self) -> Int { @pallet_length * @pallet_width }

spec fn Header.carton_area(self) -> Int { @carton_length * @carton_width }

// The bit at which the header says that the last carton ends.
spec fn Header.end(self) -> Int {
  x_bits = bits_for(@pallet_length - @carton_width)
  y_bits = bits_for(@pallet_width - @carton_width)
  96 + @count * (1 + x_bits + y_bits)
}

// Whether a refusal tells the truth about the bytes.
pub spec fn is_in(problem: Damaged, bytes: [u8]) -> Bool {
  header = header_of(bytes) else return problem is :truncated
  if not header.has_good_sides() { return problem is :bad_sides }
  spare_bits = 8 * bytes.size - header.end()
  match problem {
    :bad_sides => false
    :truncated => spare_bits < 0
    :trailing_bytes => spare_bits >= 8
    :too_many_cartons => header.count * header.carton_area() > header.pallet_area()
    :unused_bits_set => 0 < spare_bits < 8 and number_at(bytes, header.end(), spare_bits) != 0
    :illegal(why) => any layer: Pattern { format.holds(bytes, layer) and is_true_of(why, layer) }
    :not_canonical => any layer: Pattern {
      format.holds(bytes, layer) and not format.is_canonical(layer)
    }
  }
}
