// When two names are the same. Names are often pasted from contracts, with characters that don't
// show on an invoice, or with punctuation that isn't on a keyboard. Neither tells them apart.
import unicode

// This looks like a space, though Unicode doesn't count it as one.
const blank_braille: Char = '\u{2800}'

pub fn is_blank(name: Str) -> Bool {
  name.chars.all(c => c.is_space() or c == blank_braille or is_ignored(c))
}

fn is_ignored(c: Char) -> Bool {
  match c {
    '\u{0}'..='\u{1f}' | '\u{7f}'..='\u{9f}' => not c.is_space()  // The control characters.
    '\u{fff9}'..='\u{fffb}' => true                               // These mark an annotation.
    else => unicode.is_default_ignorable(c)
  }
}

// Two names have the same key if they differ only in case, invisible characters, spaces at either
// end, the width of a gap, or how an accent, an apostrophe, a double quote or a hyphen was typed.
// A missing space does make a difference, so "J.S. Bach" isn't "J. S. Bach".
pub fn key(name: Str) -> Text {
  // The first pass has to come before accents are put in their standard order, since an invisible
  // character between two accents would keep them as they were typed.
  var visible = ""
  visible.reserve(name.size)
  for c in name.chars {
    if not is_ignored(c) { visible.push_char(c) }
  }

  // The second has to come after case is folded, since that turns ŉ into an apostrophe and an n.
  var folded = ""
  folded.reserve(name.size)
  for c in unicode.nfd(unicode.name_key(visible)).chars {
    match c {
      '\u{2018}' | '\u{2019}' | '\u{2bc}' => folded.push('\'')
      '\u{201c}' | '\u{201d}' => folded.push('"')
      '\u{2010}'..='\u{2014}' | '\u{2212}' => folded.push('-')
      'ı' => folded.push('i')  // In Turkish, its capital is I.
      names.blank_braille => folded.push(' ')
      else => folded.push_char(c)
    }
  }

  // İ, the Turkish capital of i, has become an i and a dot.
  unicode.words(folded.replace("i\u{307}", "i")).join(" ")
}
