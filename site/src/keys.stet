// The keyboard's shortcuts, which do just what the road's buttons would.
import widgets/shortcuts { Command }
import ./panels/deeds { Deed, deed_buttons }
import ./questions
import ./session

pub type Shortcut = deed(Deed) | cart_the_sorest | choose(position: Int)

pub const commands: List<Command<Shortcut>> = [
  Command { id: :deed(:walk), label: "Walk", keys: "w" },
  Command { id: :deed(:graze), label: "Graze", keys: "g" },
  Command { id: :deed(:rest), label: "Rest", keys: "r" },
  Command { id: :deed(:shoe), label: "Shoe", keys: "s" },
  Command { id: :cart_the_sorest, label: "Cart the sorest", keys: "c" },
  Command { id: :choose(0), label: "First way", keys: "1" },
  Command { id: :choose(1), label: "Second way", keys: "2" },
  Command { id: :choose(2), label: "Third way", keys: "3" },
]

var listener = shortcuts.Listener()

pub fn press(event: KeyEvent) {
  drove = session.drove else return

  // A key that was held down would spend the six weeks in a second or two.
  if event.repeat or drove.is_over() { return }

  shortcut = @listener.press(event, commands) else return
  match shortcut {
    :deed(deed) => for button in deed_buttons(drove, session.way_ahead) {
      if button.deed == deed { questions.do_deed(button) }
    }
    :cart_the_sorest => if drove.flock.could_load_better() {
      session.make_move(:on_the_road(:cart_the_sorest))
    }
    :choose(position) => if drove.open_ways().get(position) is some(way) { session.choose(way) }
  }
}
