// The codes that let helpers onto a crew. One is short enough to read out across a studio.
import codec
import sha256

// These 32 leave out the ones that look alike: 0, O, 1 and I.
const alphabet = "23456789ABCDEFGHJKLMNPQRSTUVWXYZ"

// Makes a code such as K7QM-2X9D-HT4B, which has 60 bits, from a seed that can't be guessed.
pub fn from_seed(seed: Str) -> Text {
  digest = sha256.sha256(seed)
  var code = ""
  for i in 0..12 {
    if i is 4 | 8 { code.push('-') }
    code.push(alphabet[digest[i] % 32])
  }

  code
}

// A code is looked up by its hash, since an index isn't private. Its case, and any spaces or dashes
// that were typed in it, make no difference.
pub fn fingerprint(code: Str) -> Text {
  letters = code.upper_ascii().bytes.filter(byte => byte is '0'..='9' | 'A'..='Z')
  codec.hex(sha256.sha256(letters))
}

expect from_seed("a").size == 14 and from_seed("a") != from_seed("b")
expect fingerprint(" k7qm 2x9d–ht4b") == fingerprint("K7QM-2X9D-HT4B")
expect fingerprint("K7QM-2X9D-HT4C") != fingerprint("K7QM-2X9D-HT4B")
