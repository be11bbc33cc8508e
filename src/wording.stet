// Writes a caller's names and keys into a line of text, so that they can't be misread.

// Leaves a name as it is, unless it could pass for a description's own words or punctuation.
pub fn quote_if_unclear(name: Str) -> Text {
  seen = with_plain_spaces(name)
  is_unclear = name.is_empty()
    or name.chars.any(c => c is ',' | ';' | '"' or c.is_unsafe_to_print())
    or seen.starts_with(" ")
    or seen.ends_with(" ")
    or seen.contains(": ")
    or seen.words().first() == "all"
    or seen.words().has("to")
    or seen.ends_with(" more")

  if is_unclear { quote(name) } else { name }
}

// A reader can't tell a no-break space, or any other kind, from a plain one.
fn with_plain_spaces(name: Str) -> Text {
  var plain = ""
  for c in name.chars {
    plain.push_char(if c.is_space() { ' ' } else { c })
  }

  plain
}

// Returns a JSON string. It escapes all that's unsafe to print, which is more than `json.quote`
// does.
pub fn quote(name: Str) -> Text {
  var escaped = ""
  for c in name.chars {
    match c {
      '"' | '\\' => escaped.add("\\{c}")
      '\n' => escaped.add("\\n")
      _ if c.is_unsafe_to_print() => for unit in "{c}".to_utf16() {
        escaped.add("\\u{Int(unit).hex(4)}")
      }
      else => escaped.push_char(c)
    }
  }

  "\"{escaped}\""
}
