// The characters that have a Unicode property, taking at most `most_per_range` of each run of them.
pub fn chars_with(property: Str, most_per_range: Int = Int.max_value()) -> List<Char> {
  ranges = unicode.property_ranges(property) else panic("no such property")
  ranges.chunks(2).list().flat_map(range => {
    List.filled_by(
      min(range[1] - range[0] + 1, most_per_range),
      i => Char.of(range[0] + i) else panic("not a character"),
    )
  })
}

// Whether it's invisible, whether it's drawn, and how a name that has it in the middle is seen.
fn answers(char: Char) -> (Bool, Bool, Text) {
  (is_invisible(char), is_drawn(char), as_seen("a{char}b"))
}

test answers {
  '-'        => (false, true, "a-b")
  '\u{a0}'   => (false, true, "a b")
  '\u{2028}' => (false, false, "a b")
  '\u{2029}' => (false, false, "a b")
  '\t'       => (true, false, "a b")
  '\u{1}'    => (true, false, "ab")
  '\u{200b}' => (true, false, "ab")
  '\u{202e}' => (true, false, "ab")
}
