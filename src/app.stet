// The state of the interface. This module knows nothing about the screen.
import ./outline
import ./pieces { Piece }
import ./sketch
import ./warnings { Warning }

// All that's worked out from an arrangement. It's kept, since the screen is drawn far more often
// than the arrangement changes.
pub data Review {
  rows: List<outline.Row>,
  figures: List<sketch.Figure>,
  warnings: List<Warning>,
  striking: Set<Text>,
}

fn Review.new(mobile: Piece) -> Review {
  found = warnings.find(mobile)
  Review {
    rows: outline.rows(mobile),
    figures: sketch.figures(mobile),
    striking: warnings.striking(found),
    warnings: found,
  }
}

pub data App { review: Frozen<Review>, selected: Size = 0, is_zoomed: Bool = false }

pub fn App.new(mobile: Piece) -> App { App { review: Frozen.of(Review(mobile)) } }

pub fn App.selected_row(self) -> read outline.Row { @review.rows[@selected] }
