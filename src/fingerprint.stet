// A fingerprint of some ballots, which doesn't depend on their order or on how they're grouped.
//
// It's worked out once from the ballots as they're collected, and again from the bytes of their
// tree. So a slip in the sorting or the building, which aren't proved, is all but sure to stop the
// program. It's the wrapping sum of a mark for each ballot, and a blank ballot's is 0.

// A ranking's key is the sum of those of its words, whose flags are left out. `number` says which
// of its words this is. A word's key is the sum of its digits', so a tree can add one at each
// level.
pub inline fn key_of(word: u64, number: Int) -> u32 {
  (low, high) = (u32.wrap(word), u32.wrap(word >> 32))
  by = 1 +% u32.wrap(number) *% 0x9e37_79ba
  (low & ~3) *% (by *% 0x85eb_ca6b)
    +% (low >> 16) *% (by *% 0xc2b2_ae35)
    +% high *% (0x27d4_eb2f *% by *% by)
    +% (high >> 16) *% (0x1656_67b1 *% by *% by)
}

// With a plain sum of keys, two ballots could trade their later choices.
pub inline fn mark_of(key: u32) -> u64 { u64(key) * u64(key) }
