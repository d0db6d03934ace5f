// The code on a receipt, with which a trader who has no account can follow their goods.
import codec
import sha256
import server/backend { Tx }

// Returns 16 hex digits, in groups of four. They're from the part of an id that can't be guessed.
pub fn new(edit tx: Tx) -> Text {
  id = tx.new_id().upper_ascii()
  "{id[16..20]}-{id[20..24]}-{id[24..28]}-{id[28..32]}"
}

// What the index holds, since that isn't private. Case, spaces and hyphens make no difference, and
// nor does typing the letter O for a zero.
pub fn fingerprint(code: Str) -> Text {
  digits = code.upper_ascii().replace("-", "").replace(" ", "").replace("O", "0")
  codec.hex(sha256.sha256(digits))
}

expect fingerprint("AB01-23CD") == fingerprint(" abo1 23cd")
expect fingerprint("AB01-23CD") != fingerprint("AB01-23CE")
