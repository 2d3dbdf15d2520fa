// The short texts that people choose.

const id_characters = ascii_set_where(c => c is 'a'..='z' | '0'..='9' | '-' | '_' | '.')

// Names a room, an item, a lecture, a kind of equipment or a connector. It has no capitals, so that
// "XLR" and "xlr" can't be two connectors that don't fit each other.
pub type Id = Text where is_id(it), "must be 1 to 64 of a-z, 0-9, - _ and ., and can't begin with ."

fn is_id(text: Str) -> Bool {
  1 <= text.size <= 64 and not text.starts_with(".") and text.bytes.all(c => id_characters.has(c))
}

pub type Title = Text where 1 <= it.size <= 200

expect is_id("hall-2.a") and not is_id("") and not is_id("XLR") and not is_id("..")
