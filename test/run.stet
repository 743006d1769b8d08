// Types into the built program, PROGRAM, on a terminal of its own, and checks what it draws and
// saves.
import exec
import io
import settings
import tasks
import extra/tui

// The running program. `screen` is a terminal emulator, on which its output is played.
type Window { child: exec.Child, screen: tui.Pane }

fn Window.new() -> Window {
  program = settings.program("PROGRAM") else panic("PROGRAM isn't set")
  options = exec.Start {
    input: :terminal,
    output: :terminal,
    rows: 24,
    columns: 80,
    input_permit: exec.any_input(),
  }

  :started(child) = exec.start("{program} mobile.json", options) else panic("it didn't start")
  var window = Window { child, screen: tui.Pane.new(80, 24, 0) }
  window.press("", "Outline")
  window
}

// Types the keys, and waits for the screen to show `text`.
fn Window.press(edit self, keys: Str, text: Str) {
  terminal = Exec.stream(@child, :input) else panic("it has no terminal")
  terminal.add(keys.bytes)
  while not @screen.frame(0).text().contains(text) {
    output = tasks.limit_waits(10s, () => terminal.next()) catch _ { none }
    _ = @screen.push(output else panic("it didn't show {text}, but {@screen.frame(0).text()}"))
  }
}

fn Window.expect_end(edit self) {
  terminal = Exec.stream(@child, :input) else panic("it has no terminal")

  // Read to the end, since it can't end while the terminal's buffer is full.
  while tasks.limit_waits(10s, () => terminal.next()) is not none {}
  if not exec.wait_for_end(@child) is :exited(0) { panic("it didn't end cleanly") }
}

fn builds_a_mobile() {
  var window = Window()
  window.press("", "Nothing hangs")

  // A 300 mm rod, with 200 g at one end and 100 g at the other.
  window.press(
    "rTop\r300\rsSun\r200\r50\r60\rsMoon\r100\r40\r40\rc",
    "Top  300 mm  25 g/m     8 g   101 mm",
  )

  window.press("p", "Hang Top from the ceiling")
  window.expect_end()
  if not io.read_text("mobile.json").contains("Moon") { panic("it didn't save the mobile") }
}

const pair = `
  {"pieces": [
    {"name": "Bar", "string": 100, "body": {"rod": {"length": 150, "wire": 6}}, "on": "ceiling"},
    {"name": "Sun", "string": 100, "body": {"shape": {"grams": 200, "width": 200, "height": 100}},
      "on": {"rod": {"name": "Bar", "at": 0}}},
    {"name": "Moon", "string": 100, "body": {"shape": {"grams": 100, "width": 120, "height": 80}},
      "on": {"rod": {"name": "Bar", "at": 150}}}
  ]}
  `

// A terminal sends Alt as an Escape before the key.
const alt = "\x1b"

fn open_pair() -> Window {
  io.save("mobile.json", pair)
  Window()
}

fn expect_pair_unchanged() {
  if io.read_text("mobile.json") != pair { panic("it changed the file") }
}

fn alt_keeps_a_new_length() {
  var window = open_pair()
  window.press("\r\t\x15180{alt}f", "Length   180")
  _ = tasks.sleep(500ms)  // A change would have been saved by now.
  expect_pair_unchanged()
  window.press("\rcp", "At 0 mm, hang Sun")
  window.press("", "At 180 mm, hang Moon")
  window.expect_end()
}

fn alt_keeps_a_new_shape() {
  var window = open_pair()
  window.press("stail{alt}bFox", "Name     Foxtail")
  window.press("\r11\r22\r33{alt}\x7f44", "Height   44")
  for kept in ["Name     Foxtail", "Weight   11", "Width    22"] { window.press("", kept) }
  window.press("\x1b", "q quit")
  window.press("{alt}x{alt}fq", "")
  window.expect_end()
  expect_pair_unchanged()
}

fn main() {
  builds_a_mobile()
  alt_keeps_a_new_length()
  alt_keeps_a_new_shape()
}
