// The texts that people choose.

// A short id that's safe in a URL's path, such as "marine" or "2026-27".
pub type Slug = Text where is_slug(it), "must be 1 to 40 lower-case letters, digits or hyphens"

fn is_slug(text: Str) -> Bool {
  1 <= text.size <= 40 and text.bytes.all(byte => byte is 'a'..='z' | '0'..='9' | '-')
}

pub type Name = Text where not it.is_blank() and it.char_count() <= 80, "must be 1 to 80 characters"

pub type Remark = Text
  where not it.is_blank() and it.char_count() <= 2_000, "must be 1 to 2,000 characters"
