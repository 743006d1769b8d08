// These tests run the real main on a simulated machine, so waiting takes no time.
import extra/tui
import server/scenarios {
  CommandResult, HostProcess, becomes_true, run_command, start_command, write_file, read_file,
  read_file_bytes, set_disk_fault, wait, power_loss,
}
import ./samples { beam, pair, stocked, studio_with, two_tiers }

with scenarios

// Runs a test on a machine that has two tiers and a pile in m.json.
fn with_machine(scene: fn()) {
  scenarios.run(main, autostart: false, () => {
    write_file("m.json", saved.encode(stocked()))
    scene()
  })
}

fn screen(process: HostProcess) -> Text {
  var pane = tui.Pane.new(80, 24, 0)
  _ = pane.push(process.terminal_output().bytes)
  pane.frame(0).text()
}

// Types the keys, and waits for the screen to show the text.
fn press(process: HostProcess, keys: Str, expected: Str) {
  process.type_text(keys)
  expect becomes_true(1s, () => screen(process).contains(expected))
}

fn open(arguments: Str) -> HostProcess {
  process = start_command(arguments, has_terminal: true)
  press(process, "", "Outline")
  process
}

test "with no file it opens the example, which has no warnings, and q quits" {
  with_machine(() => {
    process = open("")
    expect screen(process).contains("Beam") and screen(process).contains(warnings.all_clear)
    process.type_text("q")
    expect process.wait_for_exit(1s) == 0
    expect not screen(process).contains("Beam")
  })
}

test "Ctrl-C isn't a success" {
  with_machine(() => {
    process = open("m.json")
    process.type_text("\x03")
    expect process.wait_for_exit(1s) == 130
  })
}

test "the terminal is put back after SIGTERM" {
  with_machine(() => {
    process = open("m.json")
    process.signal(:term)
    expect process.wait_for_exit(1s) == 143
    expect not screen(process).contains("Outline")
  })
}

test "it says so if there's no terminal" {
  with_machine(() => {
    result = run_command("m.json")
    expect result.exit_code == 1 and result.stderr.contains("can't use the terminal")
  })
}

test "--print needs no terminal" {
  with_machine(() => {
    expect run_command("m.json --print")
      == CommandResult { stdout: sheet.write(two_tiers(), none, []) }
  })
}

test "--print says why there's nothing to print" {
  with_machine(() => {
    write_file("empty.json", saved.encode(Studio.new()))
    expect run_command("empty.json --print")
      == CommandResult { exit_code: 1, stderr: "mobile: nothing hangs from the ceiling yet\n" }
    expect run_command("x.json --print")
      == CommandResult { exit_code: 1, stderr: "mobile: \"x.json\": no such file or folder\n" }
  })
}

const readme: [u8] = embed "../README.md"

test "the keys of README.md's first mobile give the sheet that it shows" {
  with_machine(() => {
    process = open("mine.json")
    press(process, "rBar\r150\r", "a 150 mm rod")
    press(process, "sSun\r200\r200\r100\rsMoon\r100\r120\r80\r", "Sun could strike Moon")
    press(process, "k", warnings.all_clear)
    process.type_text("q")
    expect process.wait_for_exit(1s) == 0
    expect readme.contains("--print\n\n```\n{run_command("mine.json --print").stdout}```\n")
  })
}

test "the drop and what k did are saved, and --print warns of the drop" {
  with_machine(() => {
    write_file("m.json", saved.encode(studio_with(beam(pair()))))
    process = open("m.json")
    process.type_text("d500\rkq")
    expect process.wait_for_exit(1s) == 0
    printed = run_command("m.json --print").stdout
    expect printed.contains("WARNINGS\n- Star hangs 20 mm below the 500 mm drop.\n\n")
    expect printed.contains("At 210 mm, hang Bar") and printed.contains("Sun by its 185 mm string")
  })
}

test "a loop that's entered is on the sheet, and --print gives the same sheet afterwards" {
  with_machine(() => {
    write_file("m.json", saved.encode(studio_with(pair(wire: 6))))
    process = open("m.json")
    process.type_text("\r\t\t\t\x1510\rcp")
    expect process.wait_for_exit(1s) == 0
    printed = run_command("m.json --print").stdout
    expect process.terminal_output().replace("\r\n", "\n").ends_with(printed)
    expect printed.contains("Bar  150 mm  170 mm")
    expect printed.contains("In all, 170 mm of 6 g/m wire.")
    expect printed.contains("""
      1. Take Bar, the 150 mm rod.
         Bend 10 mm at each end into a loop.
         At 0 mm, hang Sun by its 100 mm string.
         At 150 mm, hang Moon by its 100 mm string.
      """)
  })
}

// The length of the top string in some file's contents, which + changes from 50 mm.
fn top_string(contents: [u8]?) -> Int? {
  studio = saved.decode(try contents) catch _ { return none }
  (try studio.mobile).string
}

test "a change is saved within a moment, and outlasts a power cut" {
  with_machine(() => {
    process = open("m.json")
    press(process, "+", "200 mm tall")
    wait(300ms)
    power_loss()
    expect top_string(read_file_bytes("m.json")) == 60
  })
}

test "a change is saved however soon the program ends" {
  with_machine(() => {
    process = open("m.json")
    press(process, "+", "200 mm tall")
    match each(0..4) {
      0 => process.type_text("q")
      1 => process.type_text("\x03")
      2 => process.signal(:term)
      else => process.signal(:hup)
    }

    expect process.wait_for_exit(1s) is not none
    expect top_string(read_file_bytes("m.json")) == 60
  })
}

fn has_left_screen(process: HostProcess) -> Bool {
  process.terminal_output().contains("\x1b[?1049l")
}

// The simulated machine resumes it at once, so this looks before the next save is due.
test "a change is saved before Ctrl-Z suspends the program" {
  with_machine(() => {
    process = open("m.json")
    process.type_text("+\x1a")
    wait(save_interval / 2)
    expect has_left_screen(process)
    expect top_string(read_file_bytes("m.json")) == 60
  })
}

// These are q, p and every control key, on each of the screens.
test "no key gives the terminal back while a change is unsaved" {
  with_machine(() => {
    process = open("m.json")
    process.type_text("+{each("", " ", "s", "c", "?", "x")}")
    process.type_bytes([each(u8('q'), u8('p'), u8(each(0..32)))])
    wait(save_interval / 2)
    if has_left_screen(process) { expect top_string(read_file_bytes("m.json")) == 60 }
  })
}

// A terminal sends Alt as an Escape before the key.
const alt = "\x1b"

// Each card here has a name typed, and the cursor in an empty field, where there's nothing to edit.
test "Alt with a letter or Backspace does nothing, on any screen" {
  with_machine(() => {
    keys = each("", "z", " ", "sFin\r", "rArm\r", "\r\t\x15", "d", "c", "?", "x", "q")

    // Only the example asks before it quits.
    process = open(if keys == "q" { "" } else { "m.json" })
    process.type_text("+{keys}")
    wait(1s)
    (shown, file) = (screen(process), read_file("m.json"))
    letters = "abcdefghijklmnopqrstuvwxyzé"
    for key in "{letters}{letters.upper_ascii()}\x7f\x08".chars {
      process.type_text("{alt}{key}")
      wait(1s)
      expect screen(process) == shown and read_file("m.json") == file
    }
  })
}

test "only Escape by itself, or Ctrl-C, discards what's typed on a card" {
  set_time_limit(120s)
  with_machine(() => {
    process = open("m.json")
    press(process, "sKept\r", "Kept")
    key = "{each("", alt)}{Char(u8(each(0..128)))}"
    process.type_text(key)
    wait(2s)
    is_discarded = key is "\x1b" | "\x1b\x1b" | "\x03"
    expect screen(process).contains("Name     Kept") == not is_discarded
  })
}

test "a change is saved while a card or the sheet is open" {
  with_machine(() => {
    process = open("m.json")
    process.type_text(each("+s", "+c"))
    wait(300ms)
    power_loss()
    expect top_string(read_file_bytes("m.json")) == 60
  })
}

test "a change is saved if the keyboard goes away" {
  with_machine(() => {
    process = open("m.json")
    press(process, "+", "200 mm tall")
    process.close_input()
    expect process.wait_for_exit(1s) is not none
    expect top_string(read_file_bytes("m.json")) == 60
  })
}

test "a change is saved if the screen goes away" {
  with_machine(() => {
    process = open("m.json")
    process.close_output()
    process.type_text("+q")
    expect process.wait_for_exit(1s) is not none
    expect top_string(read_file_bytes("m.json")) == 60
  })
}

test "x and q don't wipe the file, and Ctrl-C at the question deletes nothing" {
  with_machine(() => {
    process = open("m.json")
    process.type_text("xq")
    wait(1s)
    expect read_file_bytes("m.json") == saved.encode(stocked())
    process.type_text("\x03")
    expect process.wait_for_exit(1s) == 130
    expect read_file_bytes("m.json") == saved.encode(stocked())
  })
}

test "a file that isn't a mobile is left alone" {
  with_machine(() => {
    write_file("list.txt", "shopping list")
    result = run_command("list.txt", has_terminal: true)
    expect result.exit_code == 1 and read_file("list.txt") == "shopping list"
  })
}

test "just looking writes nothing" {
  with_machine(() => {
    process = open("new.json")
    process.type_text("q")
    expect process.wait_for_exit(1s) == 0 and read_file("new.json") is none
  })
}

test "a failed save is shown, and tried again until it works" {
  with_machine(() => {
    process = open("m.json")
    set_disk_fault(each(:full, :error))
    press(process, "+", "NOT SAVED")
    set_disk_fault(:ok)
    press(process, "", "200 mm tall")
    expect top_string(read_file_bytes("m.json")) == 60
  })
}

test "a long file name doesn't hide why a save failed" {
  with_machine(() => {
    process = open("{"long".repeat(20)}.json")
    set_disk_fault(:full)
    press(process, "r\r100\r", "NOT SAVED")
    expect screen(process).contains("full")
  })
}

test "of two programs on one file, the later doesn't write over the other, and prints its work" {
  with_machine(() => {
    (first, second) = (open("m.json"), open("m.json"))
    first.type_text("+")
    second.type_text("++")
    wait(2s)
    (loser, kept, printed) = if screen(first).contains("NOT SAVED") {
      (first, 70, 60)
    } else {
      (second, 60, 70)
    }

    expect screen(loser).contains("NOT SAVED: another program has changed the file")

    loser.type_text("q")
    expect loser.wait_for_exit(1s) == 1
    expect top_string(read_file_bytes("m.json")) == kept
    expect loser.terminal_output().contains("\{\"name\":\"Top\",\"string\":{printed},")
  })
}

test "whatever fails during a save, the file holds the old studio or the new one" {
  with_machine(() => {
    simulate(() => {
      process = start_command("m.json", has_terminal: true)
      process.type_text("+")
      wait(1s)
      process.type_text("q")
      if process.wait_for_exit(1m) == 0 { expect top_string(read_file_bytes("m.json")) == 60 }
    })

    power_loss()
    expect top_string(read_file_bytes("m.json")) is some(50 | 60)
  })
}

test "p on the sheet saves, quits and leaves the sheet in the terminal" {
  with_machine(() => {
    process = open("m.json")
    process.type_text("+cp")
    expect process.wait_for_exit(1s) == 0
    expect screen(process).contains("Hang Top from the ceiling by its 60 mm string")
    expect top_string(read_file_bytes("m.json")) == 60
  })
}

test "it asks before throwing away changes to the example" {
  with_machine(() => {
    process = open("")
    press(process, "+q", "Quit without saving?")
    press(process, "n+", "780 mm tall")
    process.type_text("qy")
    expect process.wait_for_exit(1s) == 0
  })
}

test "so does p, which prints the sheet only if the answer is yes" {
  with_machine(() => {
    process = open("")
    press(process, "+cp", "Quit without saving?")
    answer = each("y", "nqy", "\x03")
    process.type_text(answer)
    expect process.wait_for_exit(1s) == if answer == "\x03" { 130 } else { 0 }
    expect screen(process).contains("Hang Beam from the ceiling") == (answer == "y")
  })
}
