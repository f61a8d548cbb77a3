// Breaks a title into lines, since an SVG viewer won't. Widths are in multiples of the font's size.
import unicode

const max_characters = 120

// Breaks after a space where it can. Put together, the lines are the title, up to its limit.
pub fn lines(title: Str, width: F64) -> List<Text> {
  kept = unicode.first_graphemes(title, max_characters)
  shown = if kept.size < title.size { "{kept}…" } else { "{kept}" }
  var all = List<Text>(), line = ""
  for character in unicode.graphemes(shown) {
    while character != " " and not line.is_empty() and width_of(line + character) > width {
      end = (line.find_last(' ') else line.size - 1) + 1
      all.push(line[..end])
      line = copy line[end..]
    }

    line.add(character)
  }

  all + [line]
}

fn width_of(text: Str) -> F64 {
  unicode.graphemes(text).map(character => advance(character)).sum()
}

// The viewer chooses the font, so these are at least the widths of bold Helvetica and bold Arial.
fn advance(character: Str) -> F64 {
  first = character.char_list()[0]
  match first {
    ' ' | '\'' | ',' | '.' | '/' | 'I' | 'i' | 'j' | 'l' => 0.28
    '!' | '(' | ')' | '-' | ':' | ';' | 'f' | 'r' | 't' => 0.39
    '0'..='9' | 'a' | 'c' | 'e' | 'k' | 's' | 'v' | 'x' | 'y' | 'z' => 0.56
    '%' | '@' | 'M' | 'W' | 'm' | 'w' => 0.98
    '&' | 'A'..='Z' => 0.78
    '!'..='~' => 0.62
    else => if unicode.is_lower(first) { 0.95 } else { 1.25 }
  }
}
