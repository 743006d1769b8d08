// The state of the interface. This module knows nothing about the screen.
import ./outline
import ./pieces { Piece }

pub data App { rows: List<outline.Row>, selected: Size = 0 }

pub fn App.new(mobile: Piece) -> App { App { rows: outline.rows(mobile) } }
