// When two names are the same. Names are often pasted from contracts, with characters that don't
// show on an invoice, so only what a reader can see tells them apart.
import unicode

pub fn is_blank(name: Str) -> Bool {
  name.chars.all(c => c.is_space() or unicode.is_default_ignorable(c))
}

// Two names have the same key if they differ only in case, spacing, invisible characters or how an
// accent was typed.
pub fn key(name: Str) -> Text {
  var visible = ""
  for c in name.chars {
    if not unicode.is_default_ignorable(c) { visible.push_char(c) }
  }

  // I is the capital of ı in Turkish, and İ of i, so all four have to count as one letter.
  folded = unicode.nfd(unicode.name_key(visible)).replace("ı", "i").replace("i\u{307}", "i")
  unicode.words(folded).join(" ")
}
