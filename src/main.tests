// These tests run the real main on a fake terminal. Time is simulated, so waiting takes no time.
import sockets { FakeSignals }
import system { FakeEnv, FakeLog, FakeStdin, FakeStdout }
import unix { FakeTerminal }
import ./screens { cells_after, emulate }

with Env = FakeEnv.new(),
  Log = FakeLog.new(),
  Signals = FakeSignals.new(),
  Stdin = FakeStdin { input: [], stays_open: true },
  Stdout, Console = FakeStdout.new(),
  Terminal = FakeTerminal.new()

// Returns all that the game wrote before it put the shell's screen back.
fn game_output() -> List<u8> { copy Stdout.out.cut_bytes("\x1b[?1049l").0 }

test "q quits, and the terminal is put back" {
  // If the q were lost, the program would rightly keep running.
  run_as_written()
  Stdin.after(1s, "l")
  Stdin.after(2s, "q")
  expect main() == 0 and Terminal.mode is :normal
  expect Stdout.out.contains("bench")
}

test "a key that comes right after Esc isn't lost" {
  run_as_written()
  Stdin.after(1s, "\x1bq")
  Stdin.after(2s, "\x03")
  expect main() == 0
}

test "Ctrl-C isn't a success" {
  run_as_written()
  Stdin.after(1s, "\x03")
  expect main() == 130
}

test "once there's a tally, y to q's question is a success, and Ctrl-C doesn't wait for an answer" {
  run_as_written()
  (key, code) = each(("y", 0), ("\x03", 130))
  Env.arguments = ["--seed", "9"]
  Stdin.after(1s, "syni qnuqnrq")
  Stdin.after(2s, key)
  expect main() == code
    and emulate(game_output()).text().contains("Today's portraits won't be kept.")
}

test "SIGTERM doesn't wait for an answer to q's question" {
  run_as_written()
  Stdin.after(1s, "syq")
  Signals.after(2s, :term)
  _ = main()
  expect Signals.exit_signal == :term
    and emulate(game_output()).text().contains("Close the studio?")
}

test "the terminal is put back after SIGTERM" {
  run_as_written()  // If the signal were lost, the program would rightly keep running.
  Signals.after(1s, :term)
  _ = main()
  expect Terminal.mode is :normal and Signals.exit_signal == :term
}

test "without a terminal, the game says so and exits with 1" {
  Terminal.attached = false
  expect main() == 1 and Log.lines.any(line => line.contains("can't use the terminal"))
}

test "--seed and --family choose the puzzle" {
  run_as_written()
  Env.arguments = ["--seed", "1960", "--family", "4294967295"]
  Stdin.after(1s, "q")
  expect main() == 0 and Stdout.out.contains("Family 4294967295, seed 1960")
}

test "there's no family 0" {
  Env.arguments = ["--family", "0"]
  expect main() == 2 and Log.lines.any(line => line.contains("has to be 1 or more"))
}

test "a seed has to be an integer" {
  Env.arguments = ["--seed", "abc"]
  expect main() == 2 and Log.lines == ["picture: --seed has to be an integer (see --help)"]
}

test "in 16 colors, Sekou stands out from the backdrop, and Sali and Coura from the bench" {
  run_as_written()
  Env.arguments = ["--seed", "1960", "--family", "6"]
  Env.vars["TERM"] = "xterm"
  Stdin.after(1s, "q")
  expect main() == 0 and not Stdout.out.contains("38;2;") and not Stdout.out.contains("38;5;")

  screen = cells_after(game_output())
  (backdrop, bench) = (screen[0][9].paper, screen[13][6].ink)
  (cap, robe) = (screen[3][9].paper, screen[8][9].paper)
  (sali, coura) = (screen[13][9].paper, screen[14][16].paper)
  expect cap != backdrop and robe != backdrop
  expect sali != bench and coura != bench
}
