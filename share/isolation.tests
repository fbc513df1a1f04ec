import ./characters { chars_with }
import ./reading_order { reads }

test "a name or a label is isolated in a string, and is otherwise as it was typed" {
  (typed, shown) = ("\u{5d0}\u{202e}", "\u{2068}\u{5d0}\u{2069}")
  expect "{Name(typed)}" == shown and "{EdgeLabel(typed)}" == shown
  expect Str(Name(typed)) == typed and Str(EdgeLabel(typed)) == typed
}

test "no control, direction mark or line break gets through" {
  for char in chars_with(each("Bidi_Control", "Cc", "Zl", "Zp")) {
    expect isolated("{char}Cy{char}") == "Cy"
    expect isolated("Cy{char}Lee") == if char.is_space() { "Cy Lee" } else { "CyLee" }
    expect reads("{isolated("{char}\u{5d0}\u{5d1}{char}")}: 1 to 3") == "\u{5d1}\u{5d0}: 1 to 3"
  }
}

test "whatever is left out for steering doesn't count as drawn" {
  expect chars_with(each("Bidi_Control", "Cc", "Zl", "Zp")).all(char => not is_drawn(char))
}

test "each letter and digit of a right-to-left script is isolated" {
  for char in chars_with(
    each("Hebrew", "Arabic", "Syriac", "Thaana", "Nko", "Adlam", "Phoenician")
  ) {
    if unicode.is_letter(char) or unicode.is_digit(char) {
      expect isolated("a{char}") == "\u{2068}a{char}\u{2069}"
    }
  }
}

test "an ordinary name is unchanged, with its accents and joiners" {
  name = each(
    "Ann Lee",
    "O'Neil (2)",
    "Nguye\u{302}\u{303}n",
    "山田\u{3000}太郎",
    "👩\u{200d}🔬",
    "น้ำผึ้ง",
  )
  expect isolated(name) == name
}

// Persian spelling needs its non-joiners.
expect isolated("\u{647}\u{200c}\u{627}") == "\u{2068}\u{647}\u{200c}\u{627}\u{2069}"

test "a pile of marks is cut to three, whatever is hidden between them" {
  (ring, hidden) = ("\u{30a}", each("", "\u{202e}", "\u{1}", "\u{200d}", "\u{34f}"))
  shown = isolated("A{"{ring}{hidden}".repeat(40)} B{ring}")
  expect shown.replace("\u{200d}", "").replace("\u{34f}", "") == "A{ring.repeat(3)} B{ring}"
}

expect isolated(" \u{200b}\u{336}a") == "◌\u{200b}\u{336}a"
