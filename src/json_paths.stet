// Finds where a value is written in a JSON text, which a parsed document doesn't say.

const blank = ascii_set(" \t\r\n")

// Returns where the string that begins at `start` ends.
fn after_string(text: [u8], start: Size) -> Size {
  var at = start + 1
  while text[at] != '"' {
    at += if text[at] == '\\' { 2 } else { 1 }
  }

  at + 1
}

// Returns where an item of the list at `start` begins, or the value of a member of the object
// there.
fn start_of_child(text: [u8], start: Size, index: Size) -> Size {
  var at = start + 1, passed = 0, depth = 0, is_at_name = text[start] == '{'
  while passed < index or is_at_name {
    match text[at] {
      '[' | '{' => depth += 1
      ']' | '}' => depth -= 1
      ',' if depth == 0 => passed += 1
      ':' if passed == index => is_at_name = false
      else => {}
    }

    at = if text[at] == '"' { after_string(text, at) } else { at + 1 }
  }

  text.skip(at, blank)
}

// The text has to be valid JSON, with no space before it. Each step of the path is the index of an
// item or of a member.
pub fn offset_of(text: [u8], path: [Size]) -> Size {
  var at: Size = 0
  for index in path { at = start_of_child(text, at, index) }
  at
}
