#!/bin/sh
# A program that has a Key or a Library mustn't be able to get the key's bytes out of it.
set -eu

# Only fingerprints.stet can read those bytes. So if you add to what it offers, make sure that the
# new call gives none of them away before you list it here.
expected='fingerprints.stet
pub type Key { bytes: [u8; 16] }
pub fn Key.of(bytes: [u8]) -> Key?
pub fn Key.fingerprint(self, record: [u8]) -> u64'
offered=$(stet doc fingerprints.stet --quiet)
if [ "$offered" != "$expected" ]; then
  printf 'The module that holds the key now offers:\n%s\n' "$offered"
  exit 1
fi

# The rest is tried from another project, since a package can do more with its own types.
. test/support/importer.sh

compiles() {
  cat > src/main.stet <<END
import bytes
import json
import warehouse/palletprint { Key, Library }

fn main() {
  key = Key.of(Random.bytes(16)) else return
  library = Library.new(key)
  _ = (library.records, bytes.encode(1), json.encode(1))
  $1
}
END
  stet check src/main.stet > report 2>&1
}

# It has to be refused for the given reason, so that a mistake in this script can't pass for one.
expect_refused() {
  if compiles "$2" || ! grep -q "error: $1:" report; then
    echo "This should have been refused as $1: $2"
    cat report
    exit 1
  fi
}

compiles '_ = key.fingerprint([1])' || { cat report; exit 1; }
expect_refused private-field '_ = key.bytes'
expect_refused private-field '_ = library.key'
for holder in key library; do
  expect_refused not-printable "Console.print(\"{$holder}\")"
  expect_refused not-comparable "_ = $holder == $holder"
  expect_refused unmet-trait "_ = json.encode($holder)"
  expect_refused unmet-trait "_ = bytes.encode($holder)"
done
