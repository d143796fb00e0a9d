// Comparing names as a reader would, and not by how they're spelled.
import unicode
import ./hidden_characters

// Two names have the same key if they differ only in case, in what's between their words, in
// characters that don't show, or in how a letter is encoded. A Greek or Cyrillic letter counts as
// the Latin one that it's drawn like.
pub fn key(name: Str) -> Text {
  var read = ""
  for char in unicode.nfd(unicode.name_key(shown(name))).chars {
    read.push_char(if is_punctuation(char) { ' ' } else { latin_twin(char) })
  }

  unicode.words(read).join(" ")
}

// The characters that are drawn, each in its plainest form.
fn shown(name: Str) -> Text {
  var drawn = ""
  for char in name.chars {
    if not unicode.is_default_ignorable(char) { drawn.push_char(char) }
  }

  unicode.nfkc(drawn)
}

// Unicode counts some apostrophes as letters.
fn is_punctuation(char: Char) -> Bool {
  unicode.category(char).label.starts_with("P") or char is '\u{2b9}'..='\u{2bf}'
}

// Case is ignored, so most of these go by how the capital looks. Cyrillic comes before Greek.
table latin_twin(char: Char) -> Char {
  'а' or 'α' => 'a'
  'в' or 'β' => 'b'
  'с'        => 'c'
  'е' or 'ε' => 'e'
  'н' or 'η' => 'h'
  'і' or 'ι' => 'i'
  'ј'        => 'j'
  'к' or 'κ' => 'k'
  'м' or 'μ' => 'm'
  'п' or 'ν' => 'n'
  'о' or 'ο' => 'o'
  'р' or 'ρ' => 'p'
  'ѕ'        => 's'
  'т' or 'τ' => 't'
  'х' or 'χ' => 'x'
  'у' or 'υ' => 'y'
  'ζ'        => 'z'
  else       => char
}

// Whether a person's name could pass for one that has a different key, or for none.
pub fn is_disguised(name: Str) -> Bool {
  drawn = shown(name)
  hidden_characters.reorders_text(name)
    or key(name).is_empty()
    or drawn.split(' ').list().any(word => not is_plainly_spelled(word) or mixes_alphabets(word))
}

// Some symbols are drawn as blanks and others as letters, so this lists what a word may have.
fn is_plainly_spelled(word: Str) -> Bool {
  var follows_letter = false
  for char in word.chars {
    if is_punctuation(char) or unicode.is_digit(char) {
      follows_letter = false
    } else if unicode.is_letter(char) {
      follows_letter = true
    } else if not follows_letter or unicode.mark_category(char) is none {
      return false
    }
  }

  true
}

// Chinese, Japanese and Korean need no space before a Latin word, and can't be taken for one.
fn mixes_alphabets(word: Str) -> Bool {
  alphabets = word.chars.list().map(char => unicode.script(char)).filter(script => {
    script is not :common | :inherited | :han | :hiragana | :katakana | :hangul | :bopomofo
  })

  alphabets.any(alphabet => alphabet != alphabets[0])
}
