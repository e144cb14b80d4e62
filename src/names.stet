// The texts that callers send and the register keeps.

const reference_characters = ascii_set("abcdefghijklmnopqrstuvwxyz0123456789-_")

// Identifies a parcel, an owner or a lender. There's only one way to spell each, so that "Ann" and
// "ann " can't become two owners.
pub type Reference = Text
  where 1 <= it.size <= 64 and it.bytes.all(byte => reference_characters.has(byte)),
    "must be 1 to 64 lower-case letters, digits, hyphens or underscores"

// A description or a reason, in someone's own words.
pub type Remark = Text
  where not it.is_blank() and it.size <= 2_000, "must have 1 to 2,000 bytes, and not be blank"
