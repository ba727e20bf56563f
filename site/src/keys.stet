// The keyboard's shortcuts.
import widgets/shortcuts { Command, Keys }
import ./cursor
import ./desk
import ./rules/review { Label, Stance }
import ./saving

type Action = step(Int) | next_waiting | no_issue | toggle(Label) | undo | redo

pub const most_numbered_issues = 9

var listener = shortcuts.Listener()

live commands = if cursor.sentence is none {
  history_commands()
} else {
  history_commands() + reading_commands() + label_commands()
}

fn history_commands() -> List<Command<Action>> {
  [
    Command { id: Action.undo, label: "Undo", keys: "mod+z" },
    Command { id: Action.redo, label: "Redo", keys: "mod+shift+z" },
  ]
}

fn reading_commands() -> List<Command<Action>> {
  [
    Command { id: Action.step(1), label: "Next sentence", keys: "j" },
    Command { id: Action.step(-1), label: "Previous sentence", keys: "k" },
    Command { id: Action.next_waiting, label: "Next to review", keys: "n" },
    Command { id: Action.no_issue, label: "Raises no issue", keys: "x" },
  ]
}

// An issue's number and then a stance's initial, as in "2 o".
fn label_commands() -> List<Command<Action>> {
  var found = List<Command<Action>>()
  for i, issue in desk.decided.issues.keys() {
    if i == most_numbered_issues { break }
    for stance in Stance.all {
      keys = Keys.of("{i + 1} {stance.name.first_chars(1)}") else panic("that's a shortcut")
      found.push(Command { id: Action.toggle(Label { issue, stance }), label: stance.verb, keys })
    }
  }

  found
}

pub fn press(event: KeyEvent) {
  chosen = @listener.press(event, @commands) else return
  match chosen {
    :undo => saving.undo_step()
    :redo => saving.redo_step()
    :step(by) => cursor.select(cursor.position + by)
    :next_waiting => cursor.go_to_next_waiting()
    :no_issue => desk.toggle_no_issue(cursor.passage_to_label else return)
    :toggle(label) => desk.toggle_label(cursor.passage_to_label else return, label)
  }
}
