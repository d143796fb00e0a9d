// Characters that don't show, but reorder the text round them. No new title, reason or name has
// one.
import calls

// Whether it has a hidden character that changes the direction of what follows, or could end the
// isolation that the page puts round a title or a name. Either can turn round the figures after it.
pub fn reorders_text(text: Str) -> Bool {
  for char in text.chars {
    is_mark = char is '\u{61c}' | '\u{200e}' | '\u{200f}'
    is_override = char is '\u{202a}'..='\u{202e}' | '\u{2066}'..='\u{2069}'
    is_separator = char is '\u{2028}' | '\u{2029}'
    is_control = char is '\u{0}'..='\u{1f}' | '\u{7f}'..='\u{9f}'
    if is_mark or is_override or is_separator or is_control { return true }
  }

  false
}

pub fn check_legible(text: Str) {
  claim fails == reorders_text(text)

  if reorders_text(text) {
    fail calls.invalid(
      "That has a hidden character that reorders text. Clear it, and type it again."
    )
  }
}
