// The names of sites and files.

const site_name_bytes = ascii_set("abcdefghijklmnopqrstuvwxyz0123456789-")

fn is_site(name: Str) -> Bool {
  1 <= name.size <= 64 and name.bytes.all(byte => site_name_bytes.has(byte))
}

// A site is head office, a region or a shop. Its name is also the name of its folder.
pub type Site = Text where is_site(it), "must be 1 to 64 lower-case letters, digits or hyphens"

pub const head_office: Site = "head-office"

// No URL could reach a name such as "..", "..;a" or "a;..", which the server finds ambiguous.
fn is_segment(name: Str) -> Bool {
  name != ""
    and not name.starts_with(".")
    and not name.contains(";.")
    and not name.chars.any(c => c == '\\' or c.is_unsafe_to_print())
}

fn is_file_path(path: Str) -> Bool {
  path.size <= 1024 and path.has('/') and is_site(site_of(path)) and path.split('/').all(is_segment)
}

pub type FilePath = Text
  where is_file_path(it), "must be a site and a file's name, such as north/cards/rye.txt"

pub fn site_of(path: Str) -> Str { path.cut('/').0 }

pub fn name_of(path: Str) -> Str { path.cut_last('/').1 else path }

expect FilePath.of(each("north/rye", "shop-1/cards/pain d'épices.txt", "a/b./c..")) is not none
expect FilePath.of(each("", "north", "north/", "/rye", "North/rye", "north//rye")) is none
expect FilePath.of(each("north/../south/rye", "north/./rye", "north/a\nb", "north/a\\b")) is none
expect FilePath.of("a/" + "b".repeat(1022)) is not none
expect FilePath.of("a/" + "b".repeat(1023)) is none
expect site_of("north/cards/rye") == "north" and name_of("north/cards/rye") == "rye"
