// The state of the interface. This module knows nothing about the screen.
import ./outline { Line }
import ./sheet
import ./sketch
import ./studio { Studio }
import ./warnings { Warning }

// All that's worked out from an arrangement. It's kept, since the screen is drawn far more often
// than the arrangement changes.
pub data Review {
  lines: List<Line>,
  // The rest are about the mobile, and are empty if there's none.
  summary: Text = "",
  figures: List<sketch.Figure> = [],
  warnings: List<Warning> = [],
  striking: Set<Text> = Set(),
}

fn Review.new(studio: Studio) -> Review {
  lines = outline.lines(studio)
  mobile = studio.mobile else return Review { lines }
  found = warnings.find(mobile)
  Review {
    lines,
    summary: sheet.summary(mobile),
    figures: sketch.figures(mobile),
    striking: warnings.striking(found),
    warnings: found,
  }
}

pub type App {
  pub readonly studio: Frozen<Studio>,
  pub readonly review: Frozen<Review>,
  // A line of the outline.
  pub selected: Size,
  pub is_zoomed: Bool = false,
}

pub fn App.new(take studio: Studio) -> App {
  App {
    review: Frozen.of(Review(studio)),
    selected: if studio.mobile is none { 0 } else { 1 },
    studio: Frozen.of(studio),
  }
}

// This is none on a heading.
pub fn App.selected_name(self) -> Text? {
  if @review.lines[@selected] is :piece(row) { row.name } else { none }
}
