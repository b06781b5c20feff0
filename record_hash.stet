// XXH64 with a seed of 0, written out for the 56 bytes of a redo record, so that a record can be
// hashed while it's still in registers.

const prime1: u64 = 0x9e37_79b1_85eb_ca87
const prime2: u64 = 0xc2b2_ae3d_27d4_eb4f
const prime3: u64 = 0x1656_67b1_9e37_79f9
const prime4: u64 = 0x85eb_ca77_c2b2_ae63

// Hashes all of a line's words but the last.
pub inline fn hash_seven_words(words: [u64; 8]) -> u64 {
  a = round(prime1 +% prime2, words[0])
  b = round(prime2, words[1])
  c = round(0, words[2])
  d = round(0 -% prime1, words[3])
  var hash = a.rotate_left(1) +% b.rotate_left(7) +% c.rotate_left(12) +% d.rotate_left(18)
  hash = merge(merge(merge(merge(hash, a), b), c), d) +% 56
  hash = add_word(add_word(add_word(hash, words[4]), words[5]), words[6])
  hash = (hash ^ (hash >> 33)) *% prime2
  hash = (hash ^ (hash >> 29)) *% prime3
  hash ^ (hash >> 32)
}

fn round(lane: u64, word: u64) -> u64 { (lane +% word *% prime2).rotate_left(31) *% prime1 }

fn merge(hash: u64, lane: u64) -> u64 { (hash ^ round(0, lane)) *% prime1 +% prime4 }

fn add_word(hash: u64, word: u64) -> u64 {
  (hash ^ round(0, word)).rotate_left(27) *% prime1 +% prime4
}
