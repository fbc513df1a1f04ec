// The order in which a browser draws a line of a left-to-right page. This is as much of Unicode's
// bidirectional algorithm as the tests need, and it panics at a character that would need more.
import unicode

type Kind = left | right | number | neutral

// A character, or the whole of an isolate as it's drawn.
data Item { text: Text, kind: Kind }

const override_from_right = '\u{202e}'
const begin_isolate = '\u{2068}'
const end_isolate = '\u{2069}'

// The line's characters as they're drawn, from left to right.
pub fn reads(line: Str) -> Text {
  var chars = List<Char>()
  for char in line.chars { chars.push(char) }

  in_order(items_in(chars), :left)
}

fn items_in(chars: [Char]) -> List<Item> {
  var items = List<Item>(), is_overridden = false, at = 0
  while at < chars.size {
    char = chars[at]
    at += 1
    if char == override_from_right {
      is_overridden = true
    } else if char == begin_isolate {
      size = chars[at..].find(end_isolate) else chars.size - at
      inner = items_in(chars[at..at + size])
      base = inner.first_where(item => item.kind is :left | :right)?.kind else :left
      items.push(Item { text: in_order(inner, base), kind: :neutral })
      at += size
    } else if char != end_isolate {
      items.push(Item { text: "{char}", kind: if is_overridden { :right } else { kind_of(char) } })
    }
  }

  items
}

fn kind_of(char: Char) -> Kind {
  if char is '\u{61c}' | '\u{200e}' | '\u{200f}' | '\u{2029}'..='\u{202d}' | '\u{2066}'
      | '\u{2067}' {
    panic("U+{Int(char).hex(4)} may change the order")
  }

  if unicode.is_digit(char) or char == '¹' { return :number }
  if not unicode.is_letter(char) { return :neutral }
  if unicode.script(char) is :hebrew | :arabic | :adlam { :right } else { :left }
}

fn in_order(items: [Item], base: Kind) -> Text {
  // A number that follows left-to-right letters counts as one of them.
  var kinds = List<Kind>(), last_letter = base
  for item in items {
    if item.kind is :left | :right { last_letter = item.kind }
    kinds.push(if item.kind is :number and last_letter is :left { :left } else { item.kind })
  }

  // Right-to-left runs are at level 1, and the left-to-right runs inside those at level 2.
  var placed = List<(Int, Text)>()
  for i, item in items {
    kind = if kinds[i] is :neutral { between(kinds[..i], kinds[i..], base) } else { kinds[i] }
    level = if kind is :right { 1 } else if kind is :left and base is :left { 0 } else { 2 }
    placed.push((level, if level == 1 { mirrored(item.text) } else { item.text }))
  }

  for level in [2, 1] {
    var start = 0
    for end in 0..=placed.size {
      if end < placed.size and placed[end].0 >= level { continue }
      placed[start..end].reverse()
      start = end + 1
    }
  }

  placed.map(it => copy it.1).join("")
}

table mirrored(text: Str) -> Text {
  "("  => ")"
  ")"  => "("
  "["  => "]"
  "]"  => "["
  else => text
}

// Spaces and punctuation go the way of their neighbors, if those agree.
fn between(before: [Kind], after: [Kind], base: Kind) -> Kind {
  is_left_before = (before.last_where(kind => kind is not :neutral) else base) is :left
  is_left_after = (after.first_where(kind => kind is not :neutral) else base) is :left
  if is_left_before != is_left_after { base } else if is_left_before { :left } else { :right }
}

// Chromium was seen to draw these.
expect reads("Cy\u{202e} vs Ann") == "CynnA sv "
expect reads("\u{644}\u{64a}: 1 to 3") == "1 :\u{64a}\u{644} to 3"
expect reads("a \u{5d0} \u{5d1} \u{5d0}⁻¹") == "a ¹⁻\u{5d0} \u{5d1} \u{5d0}"
expect reads("1 2 \u{5d2} \u{5d3}") == "1 2 \u{5d3} \u{5d2}"
