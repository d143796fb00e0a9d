// Comparing names as a reader would, and not by how they're spelled.
import calls
import unicode

// Two names have the same key if they differ only in case, in spacing, in characters that don't
// show, or in how a letter is encoded.
pub fn key(name: Str) -> Text {
  var shown = ""
  for char in name.chars {
    if not unicode.is_default_ignorable(char) { shown.push_char(char) }
  }

  unicode.name_key(unicode.words(unicode.nfkc(shown)).join(" "))
}

// Whether it has a hidden character that changes the direction of what follows. One of those in a
// title or a name would also turn round the figures that the page puts after it.
pub fn reorders_text(text: Str) -> Bool {
  for char in text.chars {
    if char is '\u{202a}'..='\u{202e}' | '\u{2066}'..='\u{2069}' { return true }
  }

  false
}

pub fn check_legible(text: Str) {
  claim fails == reorders_text(text)

  if reorders_text(text) {
    fail calls.invalid(
      "That has a hidden character that reorders text. Clear it, and type it again."
    )
  }
}

// Whether a name could pass for one that has a different key. It could if it's drawn backwards, if
// it has a control character, or if a Latin word has a Greek or Cyrillic letter in it.
pub fn is_disguised(name: Str) -> Bool {
  for char in name.chars {
    if char is '\u{0}'..='\u{1f}' | '\u{7f}'..='\u{9f}' { return true }
  }

  reorders_text(name)
    or key(name).is_empty()
    or unicode.words(key(name)).any(word => mixes_alphabets(word))
}

fn mixes_alphabets(word: Str) -> Bool {
  var has_latin = false, has_look_alike = false
  for char in word.chars {
    if unicode.script(char) is :latin { has_latin = true }
    if unicode.script(char) is :greek | :cyrillic { has_look_alike = true }
  }

  has_latin and has_look_alike
}
