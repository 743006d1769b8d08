// mobile [FILE] [--print]
//
// Balances a hanging mobile, on a screen that fills the terminal.
import cli
import io
import screen_io { ScreenIo }
import system
import terminal
import extra/term_ui as ui
import ./app { App }
import ./document { Document }
import ./example
import ./saved
import ./sheet
import ./studio { Studio }
import ./view
import ./warnings

// Balances the hanging mobile in FILE, and saves each change there. With no FILE, it opens an
// example, and saves nothing.
data Options {
  file: cli.File?,
  print: Bool,  // print the cutting list and the assembly order, with no screen
}

Options is cli.Cli { file as "FILE" }

// Nothing but a save changes a file.
claim never uses files except [files.read, Document.save]

// How long the program has to finish after a signal such as SIGTERM.
const time_to_stop = 5s
const save_interval = 250ms

type Failure { message: LogLine }

type State { app: App, file: Document? }

fn unreadable(reason: Str) -> Failure {
  Failure { message: "that file doesn't hold a mobile: {system.unquoted_line(reason)}" }
}

fn print_file(file: cli.File?) {
  named = file else return print_sheet(example.stocked_studio())
  bytes = io.read(named.path()) catch e { fail Failure { message: "{e}" } }
  print_sheet(saved.decode(bytes) catch e { fail unreadable(e.reason) })
}

fn print_sheet(studio: Studio) {
  mobile = studio.mobile else fail Failure { message: "nothing hangs from the ceiling yet" }
  io.write_stdout(sheet.write(mobile, studio.drop, warnings.find(mobile, studio.drop))) catch e {
    fail Failure { message: "can't print the sheet: {e}" }
  }
}

fn open_state(file: cli.File?) -> State {
  named = file else {
    var app = App.new(example.stocked_studio())
    app.saving = :scratch
    return State { app, file: none }
  }

  (opened, studio) = document.open(named.path()) catch e {
    fail match e {
      io.Error(problem) => Failure { message: "{problem}" }
      saved.Unreadable(problem) => unreadable(problem.reason)
    }
  }

  State { app: App.new(studio), file: opened }
}

// Work goes on after a failure, and the save is tried again.
fn autosave(edit state: State) {
  edit file = state.file else return
  if file.holds(state.app.studio.value) or not is_time_to_save() { return }
  state.app.saving = :on
  file.save(state.app.studio.value) catch e { state.app.saving = :failed("{e}") }
}

// No timer runs while the program is suspended, so Ctrl-Z doesn't wait for one.
fn is_time_to_save() -> Bool {
  var is_suspending = false
  ui.intercept_keys(event => {
    is_suspending = event is :key(:char('z'), :ctrl)
    false
  })

  ui.every("save", save_interval) or is_suspending
}

// If the last save fails too, the work is printed so that it isn't lost.
fn final_save(edit state: State) {
  claim if (old state).file is not none { Document.save(studio: state.app.studio.value) called }

  edit file = state.file else return
  file.save(state.app.studio.value) catch e {
    io.write_stdout(saved.encode(state.app.studio.value)) catch _ {
      fail Failure { message: "can't save or print your work: {e}" }
    }

    fail Failure { message: "can't save, so what the file should hold is printed above: {e}" }
  }
}

// Takes over the terminal, runs the view until it ends, and then puts the terminal back.
fn run_on_screen(edit state: State) -> ui.Ending {
  // Whether the screen ends well or fails, there's a last save.
  claim after terminal.full_screen returned _ { final_save called }
  claim after terminal.full_screen failed _ { final_save called }

  (ending, received) = terminal.full_screen(time_to_stop, screen => with ScreenIo = screen.io() {
    ui.run(edit state, (edit draft, edit provider) => with ui.View = edit provider {
      view.show(edit draft.app)
      autosave(edit draft)
    })
  }) catch e {
    final_save(edit state)
    fail Failure { message: "can't use the terminal: {e}" }
  }

  // If a signal stopped the program, it exits by that signal once main has returned.
  if received is some(signal) { Signals.exit_with_signal(signal) }
  final_save(edit state)
  ending
}

fn run(options: Options) -> u8 {
  if options.print {
    print_file(options.file)
    return 0
  }

  var state = open_state(options.file)
  ending = run_on_screen(edit state)
  if ending is :quit and state.app.prints_at_exit { print_sheet(state.app.studio.value) }
  match ending {
    :quit => 0
    :interrupted => 130  // as a shell reports Ctrl-C
  }
}

fn main() -> u8 {
  options = cli.read<Options>("mobile") catch e { return cli.report(e) }
  run(options) catch failure { io.report(1, "mobile: {failure.message}") }
}
