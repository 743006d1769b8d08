// Runs the view with no terminal, for the tests that type keys and read the screen.
import extra/term_ui as ui
import extra/tui { Frame }
import ./app { App }
import ./samples { stocked }
import ./studio { Studio }
import ./view

pub const up = "\x1b[A"
pub const down = "\x1b[B"
pub const right = "\x1b[C"
pub const left = "\x1b[D"
pub const delete = "\x1b[3~"

// Ctrl-U, which empties a field.
pub const erase = "\x15"

// Opens the selected rod's card, and types over its loop.
pub fn enter_loop(typed: Str) -> Text { "\r\t\t\t{erase}{typed}\r" }

pub data Window { app: App, session: ui.Session }

// In the stocked studio, Top is selected at first, and below it come Sun, Arm, Moon, Star, the
// pile's heading, Fin and Spare.
pub fn Window.new(start: Studio = stocked(), columns: Int = 80, rows: Int = 24) -> Window {
  Window { app: App.new(start), session: ui.Session.new((columns, rows)) }
}

pub fn Window.screen(edit self) -> Frame {
  edit app = @app
  @session.render((edit provider) => with ui.View = edit provider { view.show(edit app) })
}

// An Escape here is always pressed by itself, and main.tests has the Alt keys.
pub fn Window.press(edit self, keys: Str) -> Frame {
  @session.send_keys(keys, uses_alt: false)
  @screen()
}

pub fn Window.send(edit self, event: tui.Event) -> Frame {
  @session.send_event(event)
  @screen()
}

// Returns the state and the screen after these keys are typed in a new window.
pub fn after(keys: Str, start: Studio = stocked(), columns: Int = 80) -> (App, Frame) {
  var window = Window(start, columns)
  frame = window.press(keys)
  (window.app, frame)
}

pub fn app_after(keys: Str, start: Studio = stocked()) -> App { after(keys, start).0 }
pub fn screen_after(keys: Str, start: Studio = stocked()) -> Frame { after(keys, start).1 }
pub fn notice_after(keys: Str, start: Studio = stocked()) -> Text { app_after(keys, start).notice }

pub fn studio_after(keys: Str, start: Studio = stocked()) -> Studio {
  app_after(keys, start).studio.value
}

// The whole of the sheet that c would then show.
pub fn sheet_after(keys: Str, start: Studio) -> Text {
  :reading(lines) = copy app_after("{keys}c", start).mode else panic("the sheet is open")
  lines.value.join("\n")
}

pub fn selected_line(frame: Frame) -> Text { ui.highlighted_text(frame).words().list().join(" ") }

// The screen's words in one line, so that a message reads the same wherever it wraps.
pub fn unwrapped(frame: Frame) -> Text { frame.text().replace("│", " ").words().list().join(" ") }

// The screen's lines, without their borders, from the first inside the warnings' box.
fn lines_from_warnings(frame: Frame) -> List<Text> {
  lines = frame.text().lines().map(line => copy line.trim_prefix("│").trim_suffix("│").trim())
  title = lines.find_where(line => line.contains(" warning")) else panic("the box has a title")
  copy lines[title + 1..]
}

// The lines inside the warnings' box that aren't blank.
pub fn warning_lines(frame: Frame) -> List<Text> {
  lines_from_warnings(frame)[..3].filter(line => not line.is_empty())
}

// The lines between that box and the keys.
pub fn status_lines(frame: Frame) -> List<Text> {
  lines = lines_from_warnings(frame)
  keys = lines.find_last_where(line => line.contains("space ")) else panic("the keys are listed")
  copy lines[4..keys]
}
