import random
import unicode
import ../../share/characters { chars_with }

// No two of these are the same name. Each is in composed form, with single spaces.
const names: List<Text> = [
  "Ann Lee",
  "AnnLee",
  "ann lee",
  "\u{391}nn Lee",
  "Zo\u{eb}",
  "Zoe",
  "\u{d55c} Vi\u{1ec7}t",
  "fi",
  "\u{fb01}",
  "",
]

// The same name as someone else might type it.
fn retyped(name: Str, edit rng: random.Rng) -> Text {
  spaces = chars_with("White_Space")

  // Only the start of each range is taken, so that one huge range doesn't crowd out the rest.
  invisible = ["Cc", "Default_Ignorable_Code_Point"]
    .flat_map(property => chars_with(property, most_per_range: 40))
    .filter(it => not spaces.has(it))
  spelled = if rng.below(2) == 0 { unicode.nfd(name) } else { Text(name) }
  var typed = ""
  for char in "{" ".repeat(rng.below(2))}{spelled}{" ".repeat(rng.below(2))}".chars {
    for _ in 0..if char == ' ' { 1 + rng.below(3) } else { 1 } {
      typed.push_char(if char == ' ' { spaces[rng.below(spaces.size)] } else { char })
      if rng.below(3) == 0 { typed.push_char(invisible[rng.below(invisible.size)]) }
    }
  }

  typed
}

test "students get their addresses just when they share a name, however each typed it" (seed: u32) {
  var rng = random.new(seed)
  chosen = List.filled_by(5, _ => rng.below(names.size))
  var everyone = List<Person>()
  for i, number in chosen {
    everyone.push(Person {
      id: "{i}",
      name: Name(retyped(names[number], edit rng)),
      email: "{i}@example.com",
      role: :student,
      is_invited: false,
      is_disabled: false,
      may_change: true,
    })
  }

  records = everyone.map(person => Record { id: person.id, name: person.name, is_me: false })
  for i, record in with_addresses(records, everyone) {
    is_shared = chosen.count(number => number == chosen[i]) > 1
    expect record.email == if is_shared { some(everyone[i].email) } else { none }
    expect record.name == everyone[i].name
  }
}

test "the standings are searched and sorted by each name as it was typed" {
  typed = " \u{5d0}\u{202e}"
  name = fields.values(Record { id: "1", name: Name(typed), is_me: false })[1]
  expect name.text == typed and name.value == :text(typed)
}
