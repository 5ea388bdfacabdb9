// The names of sites.

const site_name_bytes = ascii_set("abcdefghijklmnopqrstuvwxyz0123456789-")

// A site is head office, a region or a shop. Its name is also the name of its folder.
pub type Site = Text
  where 1 <= it.size <= 64 and it.bytes.all(byte => site_name_bytes.has(byte)),
    "must be 1 to 64 lower-case letters, digits or hyphens"

pub const head_office: Site = "head-office"
