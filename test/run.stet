// Types into the built program, PROGRAM, on a terminal of its own, and checks what it draws.
//
// It hurries through nine families, and times the assistant. Whole screens are tested with a
// ui.Session.
import exec
import net
import settings
import tasks
import extra/tui

// Plays the program's output on `screen`, which is a terminal emulator, until that shows `text`.
fn wait_for(terminal: net.Conn, edit screen: tui.Pane, text: Str) {
  while not screen.frame(0).text().contains(text) {
    output = tasks.limit_waits(10s, () => terminal.next()) catch _ { none }
    _ = screen.push(output else panic("it didn't show {text}, but {screen.frame(0).text()}"))
  }
}

fn main() {
  program = settings.program("PROGRAM") else panic("PROGRAM isn't set")
  options = exec.Start {
    input: :terminal,
    output: :terminal,
    rows: 24,
    columns: 80,
    input_permit: exec.any_input(),
  }

  :started(child) = exec.start(program, options) else panic("it didn't start")
  terminal = Exec.stream(child, :input) else panic("it has no terminal")
  var screen = tui.Pane.new(80, 24, 0)
  wait_for(terminal, edit screen, "Space pick")
  terminal.add(" ".bytes)
  wait_for(terminal, edit screen, "Space place")
  terminal.add("s".bytes)
  wait_for(terminal, edit screen, "Take the picture?")
  terminal.add("yp".bytes)
  wait_for(terminal, edit screen, "sheet 1 of 1")

  // On to the sixth family, which is the largest.
  terminal.add("pnsynsynsynsyn".bytes)
  wait_for(terminal, edit screen, "of 13 wishes granted")

  // A busy machine can hold up any one hint, so this goes by the quickest of three.
  var quickest = 10s
  for number in 7..=9 {
    asked = Clock.monotonic()
    terminal.add("i".bytes)
    wait_for(terminal, edit screen, "to a perfect portrait")
    quickest = min(quickest, Clock.monotonic() - asked)
    terminal.add("syi".bytes)
    wait_for(terminal, edit screen, "away from this perfect portrait")
    terminal.add("n".bytes)
    wait_for(terminal, edit screen, "Family {number},")
  }

  if quickest > 1s { panic("a hint for 18 people took {quickest}") }
  terminal.add("sya".bytes)
  wait_for(terminal, edit screen, "13 of 13 wishes granted")
  terminal.add("q".bytes)
  wait_for(terminal, edit screen, "Today's portraits won't be kept.")
  terminal.add("y".bytes)

  // Read to the end, since it can't end while the terminal's buffer is full.
  while tasks.limit_waits(10s, () => terminal.next()) is not none {}
  if not exec.wait_for_end(child) is :exited(0) { panic("it didn't end cleanly") }
}
