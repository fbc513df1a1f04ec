import ../../share/characters { chars_with }

// The proof starts from a list of labels. This covers how a typed line is split into those.
test "every control or default-ignorable character is refused, unless it's a space" {
  for char in chars_with(each("Cc", "Default_Ignorable_Code_Point")) {
    if char.is_space() { continue }
    for label in ["{char}", "{char}a", "a{char}", "a{char}e", "abc{char}"] {
      expect read_lines(["p q", "{label} b c d"]) is :wrong(problem)
        and problem.contains("has an invisible character")
    }
  }
}
