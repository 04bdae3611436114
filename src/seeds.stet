// The seed from which all of a tournament's luck follows.
import codec
import json { Json }
import sha256

// The bound keeps a number exact in any client's JSON.
pub type NumberSeed = Int where 0 <= it < 1_000_000_000_000_000

// 128 bits, which are too many to search.
pub type HexSeed = Text
  where it.size == 32 and it.bytes.all(digit => digit is '0'..='9' | 'a'..='f'),
    "must be 32 lower-case hex digits"

pub type Seed = number(NumberSeed) | hex(HexSeed)
pub Seed is Json { tag = :untagged }

pub fn draw_secret() -> Seed { :hex(codec.hex(Random.bytes(16))) }

// What one night's generator starts from. That generator keeps no secrets, so whoever reads the
// night may be able to work this out. For a hex seed it's a keyed hash, which is no help in finding
// the seed or another night's.
pub fn Seed.for_night(self, night: Int) -> i128 {
  match self {
    :number(number) => number
    :hex(digits) => sha256.hmac_bytes(digits, "night {night}").load_be64(0)
  }
}
