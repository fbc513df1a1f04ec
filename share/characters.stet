// Which characters can't be seen. `is_invisible` decides that. The other two functions build on it,
// and each makes one exception, for characters that part words.
import unicode

// A new label may have none of these. They include the tab and the newline, which are controls.
pub fn is_invisible(char: Char) -> Bool {
  unicode.category(char) is :control or unicode.is_default_ignorable(char)
}

// For counting the accents on a letter. Unicode's line and paragraph separators aren't invisible,
// but they never reach the page, so they don't count as drawn either.
pub fn is_drawn(char: Char) -> Bool {
  not is_invisible(char) and char is not '\u{2028}' | '\u{2029}'
}

// For finding namesakes. It leaves out the differences between names that nobody can see, though a
// tab or a newline still parts two words. `unicode.name_key` would ignore capitals too. Composing
// comes last, since an invisible character can part a letter from its accent.
pub fn as_seen(name: Str) -> Text {
  var visible = ""
  for char in name.chars {
    if char.is_space() or not is_invisible(char) { visible.push_char(char) }
  }

  unicode.nfc(unicode.words(visible).join(" "))
}
