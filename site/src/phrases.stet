// What the page says about a person. It says "you" to them, and gives their name to everyone else.
import ../../share/isolation { Name }

pub type Phrase = to_move | won | wins | point | loses_target | remove_note

pub table Phrase.about(self, name: Name, is_me: Bool) -> Text {
  :to_move      | _ | true  => "Your turn"
  :to_move      | _ | false => "{name} to move"
  :won          | _ | true  => "You won"
  :won          | _ | false => "{name} won"
  :wins         | _ | true  => "You win"
  :wins         | _ | false => "{name} wins"
  :point        | _ | true  => "Point for you"
  :point        | _ | false => "Point for {name}"
  :loses_target | _ | true  => "Loses your target"
  :loses_target | _ | false => "Loses {name}'s target"
  :remove_note  | _ | true  => "Remove your note"
  :remove_note  | _ | false => "Remove {name}'s note"
}
