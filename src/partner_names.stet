// Handovers go by name, so no partner may take one that reads as another's, or as the campaign.
import unicode
import ../share/label { campaign_name }

pub const campaign_key = key_of(campaign_name)

const blank_braille = "\u{2800}"

// Two names have the same key if they differ only in capitals, spacing and invisible characters.
pub fn key_of(name: Str) -> Text {
  var visible = ""
  for c in name.replace(blank_braille, " ").chars {
    if not is_invisible(c) { visible.push_char(c) }
  }

  unicode.name_key(as_drawn(visible))
}

fn is_invisible(c: Char) -> Bool {
  unicode.is_default_ignorable(c)
    or (unicode.category(c) is :control | :format and not c.is_space())
}

// On one line, with single spaces. `words` would take a byte order mark for a space.
pub fn as_drawn(name: Str) -> Text { unicode.words(name.replace("\u{feff}", "")).join(" ") }
