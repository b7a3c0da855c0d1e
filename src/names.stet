// Names of people and jobs, as the screens and the refusals have them.

// Unicode's embeddings, overrides and isolates. One would go on past a name, and reorder the rest
// of its sentence. Letters that are written from right to left need none of them.
const direction_controls: List<Text> = [
  "\u{202A}", "\u{202B}", "\u{202C}", "\u{202D}", "\u{202E}",
  "\u{2066}", "\u{2067}", "\u{2068}", "\u{2069}",
]

// A name with nothing else in it becomes a replacement character, since a name is never blank.
pub fn shown(saved: Str) -> Text {
  var name = Text(saved)
  for control in direction_controls {
    invariant name.size <= saved.size

    name = name.replace(control, "")
  }

  if name.is_blank() { "\u{FFFD}" } else { name }
}

// Persian needs its non-joiner, and a mark of direction acts only as a letter would.
expect shown("علی\u{200C}رضا\u{200F} (2)") == "علی\u{200C}رضا\u{200F} (2)"
