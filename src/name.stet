// The name of a dish, a belt, a station, a reader or a tag, in any script.
pub type Name = Text
  where 1 <= it.char_count() <= 64 and fits_in_path(it),
    "must have 1 to 64 characters, with no slash or control character and no dot at the start"

fn fits_in_path(text: Str) -> Bool {
  not text.starts_with(".")
    and text.bytes.all(byte => byte >= ' ' and byte is not '/' | '\\' | 0x7f)
}

expect Name.of("中トロ") is not none and Name.of("04:A2:2B") is not none
expect Name.of(each("", "a/b", "..", "a\nb", "x".repeat(65))) is none
