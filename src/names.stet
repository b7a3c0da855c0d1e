// Names of people and jobs, as the screens and the refusals have them.

// An embedding, an override or an isolate would go on past the name, and reorder the rest of its
// sentence. Letters that are written from right to left need none of them. A name with nothing else
// in it becomes a replacement character, since a name is never blank.
pub fn shown(saved: Str) -> Text {
  var name = ""
  for char in saved.chars {
    if char is not '\u{202A}'..='\u{202E}' | '\u{2066}'..='\u{2069}' { name.push_char(char) }
  }

  if name.is_blank() { "\u{FFFD}" } else { name }
}

// Persian needs its non-joiner, and a mark of direction acts only as a letter would.
expect shown("علی\u{200C}رضا\u{200F} (2)") == "علی\u{200C}رضا\u{200F} (2)"
