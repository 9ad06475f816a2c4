# palletprint
A Stet package that encodes a pallet's layer pattern as a compact, canonical record, and fingerprints it. SPEC.md describes it.
