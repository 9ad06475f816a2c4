#!/bin/sh
# An importer's proofs go through the package's code again, and can fail where its own pass. So this
# proves, in another project, that no call panics or runs forever, as README.md advises.
set -eu

. test/support/importer.sh

cat > src/main.stet <<'END'
must only panic explicitly
must terminate

import warehouse/palletprint { Key, Library, Pattern }

fn make_every_call(edit library: Library, a: Pattern, b: Pattern, record: [u8], tolerance: Int) {
  claim never panics

  palletprint.validate(a)
  _ = (palletprint.canonical(a), palletprint.encode(a), palletprint.encode_centered(a))
  _ = (palletprint.decode(record), palletprint.is_same(a, b), palletprint.compare(a, b))
  _ = library.add(a)
  _ = library.add_record(record)
  _ = (library.find(b), library.with_fingerprint(0))
  _ = (library.search(b, tolerance), library.group(tolerance))
}

fn main() {
  var library = Library.new(Key.of(Random.bytes(16)) else return)
  (a, b) = (palletprint.decode(Random.bytes(20)), palletprint.decode(Random.bytes(20)))
  make_every_call(edit library, a, b, Random.bytes(20), Random.below(9))
}
END
stet prove --thorough
