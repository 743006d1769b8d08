// A Session runs the view with no terminal.
import extra/tui
import ./samples { two_tiers }

// Returns the screen after these keys are typed.
fn screen_after(keys: Str) -> tui.Frame {
  var app = App.new(two_tiers()), session = ui.Session.new((80, 24))
  session.send_keys(keys)
  session.render((edit provider) => with ui.View = edit provider { show(edit app) })
}

test "the outline shows where a piece is tied, its string, its load and its balance point" {
  expect ui.highlighted_text(screen_after("\x1b[B\x1b[B")).words().list()
    == ["└", "Arm", "500", "50", "44", "55"]
}
