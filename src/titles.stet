// When two titles name the same drama.
import unicode

const dot_above = '\u{307}'

// Two titles have the same key if they differ only in capitals, in spaces at either end, or in
// whether an accented letter was typed as one character or two. I, İ, ı and i are one letter, since
// Turkish pairs them differently from other languages, and a title may be typed on any keyboard.
pub fn title_key(title: Str) -> Text {
  var key = "", is_on_i = false

  // This splits İ into an i and a dot, and another accent may come between the two.
  for c in unicode.nfd(unicode.name_key(title)).chars {
    if unicode.category(c) is not :nonspacing_mark { is_on_i = c is 'i' | 'ı' }
    if is_on_i and c == dot_above { continue }
    key.push_char(if c == 'ı' { 'i' } else { c })
  }

  key
}
