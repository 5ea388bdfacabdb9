// The forms of the ids and hashes that clients are given, and send back.

const digits = ascii_set("0123456789abcdef")

fn is_hex(text: Str, size: Int) -> Bool {
  text.size == size and text.bytes.all(byte => digits.has(byte))
}

// A file's or a version's, from `tx.new_id()`.
pub fn is_id(text: Str) -> Bool { is_hex(text, 32) }

pub fn is_sha256(text: Str) -> Bool { is_hex(text, 64) }
