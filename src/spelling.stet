// When two names count as the same.
import unicode

// Names have the same key if they differ only in capitals, in spacing, in characters that can't be
// seen, or in the style of their quote marks and dashes.
pub fn key(name: Str) -> Text {
  var plain = "", follows_digit = false

  // NFKC turns ´ into an accent on a space, which would land on the letter before it.
  normal = unicode.nfkc(name).replace(" \u{301}", "'")

  // Turkish pairs i with İ, and ı with I.
  folded = unicode.name_key(normal).replace("ı", "i").replace("i\u{307}", "i")
  for word in unicode.words(folded) {
    var starts_word = true
    for letter in word.chars {
      if unicode.is_default_ignorable(letter) { continue }

      // 12 3rd Street isn't 1 23rd Street.
      if starts_word and follows_digit and unicode.is_digit(letter) { plain.add(" ") }
      plain.push_char(as_on_a_typewriter(letter))
      starts_word = false
      follows_digit = unicode.is_digit(letter)
    }
  }

  plain
}

// Whether this is still the same name, with the same quote marks. Two that differ only by those may
// both be on file, so each can be kept or tidied, but neither can be made into the other.
pub fn is_kept(was: Str, now: Str) -> Bool {
  key(was) == key(now) and quote_marks_in(was) == quote_marks_in(now)
}

fn is_quote_mark(letter: Char) -> Bool {
  letter is '\'' | '"' | '`' | '´' | 'ʼ' | '«' | '»' | '‹' | '›' | '‘'..='\u{201f}'
}

fn quote_marks_in(name: Str) -> Text {
  var marks = ""
  for letter in name.chars {
    if is_quote_mark(letter) { marks.push_char(letter) }
  }

  marks
}

fn as_on_a_typewriter(letter: Char) -> Char {
  if is_quote_mark(letter) { return '\'' }
  if unicode.category(letter) is :dash_punctuation { '-' } else { letter }
}
