// Which spellings of an activity or a client's name count as the same.
import unicode

const dot_above = '\u{307}'

// Names have the same key if they differ only in case, in spaces around them or in how an accent
// was typed. Turkish pairs i with İ and ı with I, so those four count as one letter.
pub fn name_key(name: Str) -> Text {
  // This turns İ into an i and a dot above, and leaves ı as it is.
  key = unicode.name_key(name)
  if not key.contains("ı") and not key.contains("{dot_above}") { return key }

  var undotted = "", is_on_i = false
  for c in unicode.nfd(key.replace("ı", "i")).chars {
    if unicode.category(c) is not :nonspacing_mark { is_on_i = c == 'i' }
    if not (is_on_i and c == dot_above) { undotted.push_char(c) }
  }

  unicode.nfc(undotted)
}
