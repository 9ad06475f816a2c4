// What a record's header shows, without reading the rest.

part of reading

// So searching and grouping lose nothing by skipping the records that have another header.
pub proof fn comparable_records_share_header(a: [u8], b: [u8]) {
  require decode(a) succeeds, decode(b) succeeds

  claim if distance.are_comparable(decode(a), decode(b)) {
    record.header_bytes(a) == record.header_bytes(b)
  }

  (frame, first) = read_record(a)
  (_, second) = read_record(b)
  if distance.are_comparable(decode(a), decode(b)) {
    record.sizes_decide_header(a, b, frame, first, second)
  }
}
