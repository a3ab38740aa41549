// The page's keyboard shortcuts, for a clerk with a pile of declarations to get through.
import widgets/shortcuts { Command }
import ./desk/history
import ./forms/entry_dialog { add_entry }
import ./rules/journal { Kind }

type Action = log(Kind) | undo | redo

const commands: List<Command<Action>> = [
  Command { id: :log(:arrival), label: "Log an arrival", keys: "a" },
  Command { id: :log(:exported), label: "Log an export", keys: "e" },
  Command { id: :log(:scrapped), label: "Log scrap", keys: "s" },
  Command { id: :log(:sold), label: "Log a local sale", keys: "l" },
  Command { id: :undo, label: "Undo", keys: "mod+z" },
  Command { id: :redo, label: "Redo", keys: "mod+shift+z" },
]

var listener = shortcuts.Listener()

pub fn press(key: KeyEvent) {
  chosen = @listener.press(key, commands) else return
  match chosen {
    :log(kind) => add_entry(kind)
    :undo => history.go_back()
    :redo => history.go_forward()
  }
}

pub view KeyList() {
  <section><h2>"Keys"</h2><shortcuts.Sheet commands={commands}/></section>
}
