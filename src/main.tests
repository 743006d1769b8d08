// These tests run the real main on a simulated machine, so waiting takes no time.
import extra/tui
import server/scenarios {
  CommandResult, HostProcess, becomes_true, run_command, start_command, write_file,
}
import ./samples { stocked, two_tiers }

with scenarios

// Runs a test on a machine that has two tiers and a pile in m.json.
fn with_machine(scene: fn()) {
  scenarios.run(main, autostart: false, () => {
    write_file("m.json", saved.encode(stocked()))
    scene()
  })
}

fn screen(process: HostProcess) -> Text {
  var pane = tui.Pane.new(80, 24, 0)
  _ = pane.push(process.terminal_output().bytes)
  pane.frame(0).text()
}

// Types the keys, and waits for the screen to show the text.
fn press(process: HostProcess, keys: Str, expected: Str) {
  process.type_text(keys)
  expect becomes_true(1s, () => screen(process).contains(expected))
}

fn open(arguments: Str) -> HostProcess {
  process = start_command(arguments, has_terminal: true)
  press(process, "", "Outline")
  process
}

test "with no file it opens the example, which has no warnings, and q quits" {
  with_machine(() => {
    process = open("")
    expect screen(process).contains("Beam") and screen(process).contains(warnings.all_clear)
    process.type_text("q")
    expect process.wait_for_exit(1s) == 0
    expect not screen(process).contains("Beam")
  })
}

test "Ctrl-C isn't a success" {
  with_machine(() => {
    process = open("m.json")
    process.type_text("\x03")
    expect process.wait_for_exit(1s) == 130
  })
}

test "the terminal is put back after SIGTERM" {
  with_machine(() => {
    process = open("m.json")
    process.signal(:term)
    expect process.wait_for_exit(1s) == 143
    expect not screen(process).contains("Outline")
  })
}

test "it says so if there's no terminal" {
  with_machine(() => {
    result = run_command("m.json")
    expect result.exit_code == 1 and result.stderr.contains("can't use the terminal")
  })
}

test "--print needs no terminal" {
  with_machine(() => {
    expect run_command("m.json --print") == CommandResult { stdout: sheet.write(two_tiers(), []) }
  })
}

test "--print says why there's nothing to print" {
  with_machine(() => {
    write_file("empty.json", saved.encode(Studio.new()))
    expect run_command("empty.json --print")
      == CommandResult { exit_code: 1, stderr: "mobile: nothing hangs from the ceiling yet\n" }
    expect run_command("x.json --print")
      == CommandResult { exit_code: 1, stderr: "mobile: \"x.json\": no such file or folder\n" }
  })
}
