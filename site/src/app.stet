import widgets/shortcuts { Command }
import widgets/toasts
import ./hand
import ./panel { Panel }
import ./stage { Stage }
import ./studio

// A half-drawn stroke is no part of the drawing, since only the lifting of the hand adds one.
claim never uses studio.add except [hand.lift]

type Shortcut = undo | redo | drop_stroke

const commands: List<Command<Shortcut>> = [
  Command { id: :undo, label: "Undo", keys: "mod+z" },
  Command { id: :redo, label: "Redo", keys: "mod+shift+z" },
  Command { id: :redo, label: "Redo", keys: "mod+y" },
  Command { id: :drop_stroke, label: "Drop this stroke", keys: "escape" },
]

// Each of these drops a stroke that's half drawn. That's all that Undo should do to one.
fn run(shortcut: Shortcut) {
  if not hand.chalk.is_empty() { return hand.give_up() }
  match shortcut {
    :undo => studio.go_back()
    :redo => studio.go_forward()
    :drop_stroke => {}
  }
}

view Page() {
  var keys = shortcuts.Listener()

  <main
    class="dark"
    on.keydown={if @keys.press(event, commands) is some(shortcut) { run(shortcut) }}
  >
    <header>
      <h1>"Drawing with " <em>"gathered sunlight"</em></h1>
      <p>
        "Draw a curve on the floor of this buried vault, and the page shapes the mirrors that would gather sunlight along it."
      </p>
    </header>
    <div class="scene"><Stage/></div>
    <Panel/>
    <toasts.ToastList/>
  </main>
}
