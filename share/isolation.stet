// People choose names and labels, so one may hold anything. The two types here isolate themselves
// whenever they're put on the page or into a string, so that they can't reorder or cover what's
// around them. An ordinary left-to-right one is unchanged. `Str(name)` is the text as it was typed,
// and so is what the server sends.
//
// This is done in the text, since <bdi> can't go in a title or a dialog's question, and since a
// name can break out of one with U+2069 or U+2029.
import unicode
import ./characters { is_drawn }

pub type Name = distinct Text

Name is Shown {
  fn text(self) -> Text { isolated(Str(self)) }
}

// The name with all its marks, for a box that clips them.
pub fn Name.in_full(self) -> Text { isolated_in_full(Str(self)) }

// A label, or a word that was meant to be one.
pub type EdgeLabel = distinct Text

EdgeLabel is Shown {
  fn text(self) -> Text { isolated(Str(self)) }
}

// Vietnamese, Hebrew and Thai need no more on a letter, and a taller pile covers the next line.
const max_marks = 3

fn isolated(text: Str) -> Text { isolated_in_full(without_piles(text)) }

fn isolated_in_full(text: Str) -> Text {
  plain = based(unicode.trim(without_steering(text)))
  if plain.chars.any(is_in_right_to_left_block) { "\u{2068}{plain}\u{2069}" } else { plain }
}

fn without_steering(text: Str) -> Text {
  var kept = ""
  for char in text.chars {
    if not may_steer(char) { kept.push_char(char) } else if char.is_space() { kept.add(" ") }
  }

  kept
}

fn without_piles(text: Str) -> Text {
  var kept = "", marks = 0
  for char in text.chars {
    if is_drawn(char) {
      marks = if is_mark(char) { marks + 1 } else { 0 }
    }

    if marks <= max_marks { kept.push_char(char) }
  }

  kept
}

// A mark that has no letter of its own would be drawn over whatever comes before it.
fn based(text: Str) -> Text {
  for char in text.chars {
    if is_drawn(char) {
      return if is_mark(char) { "◌{text}" } else { text }
    }
  }

  text
}

fn is_mark(char: Char) -> Bool { unicode.category(char) is :nonspacing_mark | :enclosing_mark }

// These set the direction, or may end the paragraph, and any isolate with it.
fn may_steer(char: Char) -> Bool {
  unicode.category(char) is :control
    or char is '\u{61c}' | '\u{200e}' | '\u{200f}' | '\u{2028}'..='\u{202e}'
      | '\u{2066}'..='\u{2069}'
}

// Unicode keeps these blocks for right-to-left scripts, including those that it has yet to add.
fn is_in_right_to_left_block(char: Char) -> Bool {
  char is '\u{590}'..='\u{8ff}' | '\u{fb1d}'..='\u{fdff}' | '\u{fe70}'..='\u{fefc}'
    | '\u{10800}'..='\u{10fff}' | '\u{1e800}'..='\u{1efff}'
}
