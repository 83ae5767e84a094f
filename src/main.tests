// These tests run the real main on a fake terminal. Time is simulated, so waiting takes no time.
import sockets { FakeSignals }
import system { FakeDisk, FakeEnv, FakeLog, FakeStdin, FakeStdout }
import unix { FakeTerminal }

with Env = FakeEnv.new(),
  Fs, Disk = FakeDisk.new(),
  Log = FakeLog.new(),
  Signals = FakeSignals.new(),
  Stdin = FakeStdin { input: [], stays_open: true },
  Stdout, Console = FakeStdout.new(),
  Terminal = FakeTerminal.new()

test "q quits, and the terminal is put back" {
  // If the q were lost, the program would rightly keep running.
  run_as_written()
  Stdin.after(1s, " ")
  Stdin.after(2s, "q")
  expect main() == 0 and Terminal.mode is :normal
  expect Stdout.out.contains("Level")
}

test "Ctrl-C isn't a success" {
  run_as_written()
  Stdin.after(1s, "\x03")
  expect main() == 130
}

test "the terminal is put back after SIGTERM" {
  run_as_written()  // If the signal were lost, the program would rightly keep running.
  Signals.after(1s, :term)
  _ = main()
  expect Terminal.mode is :normal and Signals.exit_signal == :term
}

test "it says so if there's no terminal" {
  Terminal.attached = false
  expect main() == 1 and Log.lines.any(line => line.contains("can't use the terminal"))
}

test "a file's stars are shown" {
  run_as_written()
  Env.arguments = ["pair.txt"]
  Fs.files["pair.txt"] = copy "0 0\n1 1\n".bytes
  Stdin.after(1s, "q")
  expect main() == 0 and Stdout.out.contains("2 stars · pair.txt")
}

test "the options say what's generated" {
  run_as_written()
  Env.arguments = ["--shape=spiral", "--stars=33", "--seed=7"]
  Stdin.after(1s, "q")
  expect main() == 0 and Stdout.out.contains("33 stars · spiral, seed 7")
}

test "a bad file is refused before the screen opens" {
  run_as_written()
  Env.arguments = ["bad.txt"]
  Fs.files["bad.txt"] = copy "0 0 1\n1 1 -1\n".bytes
  expect main() == 2 and Stdout.out.is_empty()
  expect Log.lines.any(line => line.contains("line 2: a mass has to be"))
}

test "a file whose comment names other columns is refused, and the right ones are given" {
  run_as_written()
  Env.arguments = ["snapshot.txt"]
  Fs.files["snapshot.txt"] = copy "# x y z\n1 1 5\n4 2 0.1\n6 7 9\n".bytes
  Stdin.after(1s, "q")
  expect main() == 2 and Stdout.out.is_empty()
  expect Log.lines.any(line => {
    line.contains("line 1: this comment") and line.contains("expected x y, or x y mass")
  })
}

test "a file that isn't UTF-8 is refused with its line" {
  run_as_written()
  Env.arguments = ["bad.txt"]
  Fs.files["bad.txt"] = ['1', ' ', '2', '\n', 0xff]
  expect main() == 2 and Log.lines.any(line => line.contains("line 2: it isn't UTF-8 text"))
}

test "a missing file, or no stars to generate, is refused" {
  run_as_written()
  Env.arguments = each(["missing.txt"], ["--stars=0"], ["--shape=cube"])
  expect main() == 2 and Stdout.out.is_empty()
}

test "more than a million stars are refused, with the limit" {
  run_as_written()
  Env.arguments = ["--stars", each("99999999999", "1000001")]
  expect main() == 2 and Stdout.out.is_empty()
  expect Log.lines.any(line => line.replace(",", "").contains("1000000"))
}

test "--help gives the limit on stars" {
  run_as_written()
  Env.arguments = ["--help"]
  expect cli.read<Options>("near-stars", prints_help: false) fails cli.Error { help, .. }
    and help.any(line => "{line}".contains("--stars") and "{line}".contains("1000000"))
}

test "any count above a million is refused with the limit, however many digits it has" (
  excess: u32,
  zeros: u8,
) {
  run_as_written()
  count = "{1_000_001 + Int(excess)}{"0".repeat(Int(zeros) % 30)}"
  Env.arguments = [each("--stars", "-n"), count]
  expect main() == 2 and Stdout.out.is_empty()
  expect Log.lines.any(line => line.replace(",", "").contains("1000000"))
}
