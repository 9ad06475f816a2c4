// What a record's header shows, without reading the rest.

part of reading

// So grouping loses nothing by skipping the records that have another header.
pub proof fn comparable_records_share_header(a: [u8], b: [u8]) {
  require decode(a) succeeds, decode(b) succeeds

  claim if distance.are_comparable(decode(a), decode(b)) {
    record.header_bytes(a) == record.header_bytes(b)
  }

  (frame, stored) = read_record(a)
  if distance.are_comparable(decode(a), decode(b)) {
    record.sizes_decide_header(a, b, frame, stored.size)
  }
}

// Nor does a search, which has the header that its pattern's record would have.
pub proof fn comparable_record_has_header(bytes: [u8], pattern: Pattern, header: [u8]) {
  require decode(bytes) succeeds,
    record.has_header(header, Frame.of(pattern), pattern.placements.size)

  claim if distance.are_comparable(pattern, decode(bytes)) {
    record.header_bytes(bytes) == record.header_bytes(header)
  }

  (frame, stored) = read_record(bytes)

  // The record has the pattern's sizes and count, and a header holds nothing else.
  if distance.are_comparable(pattern, decode(bytes)) {
    record.sizes_decide_header(bytes, header, frame, stored.size)
  }
}
