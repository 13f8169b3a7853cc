// Tags, yards and destinations, as a reader sees them.
import unicode

// Drops invisible characters, and leaves one space between words and none at the ends.
pub fn tidy(typed: Str) -> Text {
  var visible = ""
  for c in typed.chars {
    if not is_invisible(c) { visible.push_char(c) }
  }

  unicode.words(visible).join(" ")
}

// Two names are the same if this is. Letters that merely look alike still differ.
pub fn key(name: Str) -> Text { unicode.name_key(tidy(name)) }

// Unicode's own list leaves out control characters, and the marks that stand for an annotation or
// an object, though a browser draws none of them.
fn is_invisible(c: Char) -> Bool {
  unicode.is_default_ignorable(c)
    or (c is '\u{0}'..='\u{1f}' | '\u{7f}'..='\u{9f}' | '\u{fff9}'..='\u{fffc}'
      and not c.is_space())
}
