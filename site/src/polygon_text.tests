// The proof starts from a list of labels. This covers how a typed line is split into those.
test "every control or default-ignorable character is refused, unless it's a space" {
  ranges = unicode.property_ranges(each("Cc", "Default_Ignorable_Code_Point"))
    else panic("no such property")
  for range in ranges.chunks(2) {
    for code in range[0]..=range[1] {
      char = Char.of(code) else panic("not a character")
      if char.is_space() { continue }
      for label in ["{char}", "{char}a", "a{char}", "a{char}e", "abc{char}"] {
        expect read_lines(["p q", "{label} b c d"]) is :wrong(problem)
          and problem.contains("has an invisible character")
      }
    }
  }
}
