// When two names count as the same.
import unicode

// Names have the same key if they differ only in capitals, in spacing, in characters that can't be
// seen, or in the quotes and dashes that a phone puts in.
pub fn key(name: Str) -> Text {
  var plain = "", follows_digit = false

  // Turkish pairs i with İ, and ı with I.
  folded = unicode.name_key(unicode.nfkc(name)).replace("ı", "i").replace("i\u{307}", "i")
  for word in unicode.words(folded) {
    var starts_word = true
    for letter in word.chars {
      if unicode.is_default_ignorable(letter) { continue }

      // 12 3rd Street isn't 1 23rd Street.
      if starts_word and follows_digit and unicode.is_digit(letter) { plain.add(" ") }
      plain.push_char(as_on_a_typewriter(letter))
      starts_word = false
      follows_digit = unicode.is_digit(letter)
    }
  }

  plain
}

fn as_on_a_typewriter(letter: Char) -> Char {
  match letter {
    '‘' | '’' | 'ʼ' => '\''
    '“' | '”' => '"'
    _ if unicode.category(letter) is :dash_punctuation => '-'
    else => letter
  }
}
