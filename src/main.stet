// mobile [FILE] [--print]
//
// Balances a hanging mobile, on a screen that fills the terminal.
import cli
import io
import screen_io { ScreenIo }
import system
import terminal
import extra/term_ui as ui
import ./app { App }
import ./example
import ./saved
import ./sheet
import ./studio { Studio }
import ./view
import ./warnings

// Balances the hanging mobile in FILE. With no FILE, it opens an example.
data Options {
  file: cli.File?,
  print: Bool,  // print the cutting list and the assembly order, with no screen
}

Options is cli.Cli { file as "FILE" }

// How long the program has to finish after a signal such as SIGTERM.
const time_to_stop = 5s

type Failure { message: LogLine }

fn load(path: Path) -> Studio {
  bytes = io.read(path) catch e { fail Failure { message: "{e}" } }
  saved.decode(bytes) catch e {
    fail Failure { message: "that file doesn't hold a mobile: {system.unquoted_line(e.reason)}" }
  }
}

fn print_sheet(studio: Studio) {
  mobile = studio.mobile else fail Failure { message: "nothing hangs from the ceiling yet" }
  io.write_stdout(sheet.write(mobile, warnings.find(mobile))) catch e {
    fail Failure { message: "can't print the sheet: {e}" }
  }
}

// Takes over the terminal, runs the view until it ends, and then puts the terminal back.
fn run_on_screen(edit app: App) -> ui.Ending {
  options = ui.Options { uses_alt: false }
  (ending, received) = terminal.full_screen(time_to_stop, screen => with ScreenIo = screen.io() {
    ui.run(edit app, options, (edit draft, edit provider) => with ui.View = edit provider {
      view.show(edit draft)
    })
  }) catch e {
    fail Failure { message: "can't use the terminal: {e}" }
  }

  // If a signal stopped the program, it exits by that signal once main has returned.
  if received is some(signal) { Signals.exit_with_signal(signal) }
  ending
}

fn run(options: Options) -> u8 {
  opened = if options.file is some(file) { load(file.path()) } else { example.stocked_studio() }
  if options.print {
    print_sheet(opened)
    return 0
  }

  var app = App.new(opened)
  match run_on_screen(edit app) {
    :quit => 0
    :interrupted => 130  // as a shell reports Ctrl-C
  }
}

fn main() -> u8 {
  options = cli.read<Options>("mobile") catch e { return cli.report(e) }
  run(options) catch failure { io.report(1, "mobile: {failure.message}") }
}
