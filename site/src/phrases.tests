test "each phrase has the person's name, unless it's said to them" {
  for phrase in Phrase.all {
    (own, others) = (phrase.about("Ann", true), phrase.about("Ann", false))
    expect own.lower_ascii().contains("you") and not own.contains("Ann")
    expect others.contains("Ann") and not others.lower_ascii().contains("you")
  }
}
