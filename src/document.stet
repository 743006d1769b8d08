// A studio's file, kept up to date with the changes on the screen.
import io
import ./saved
import ./studio { Studio }

pub type Document {
  path: Path,
  // What was last read or saved. It's none after a failed save, which may or may not have landed.
  current: Studio?,
  // What the file may hold, if nobody else has written to it.
  expected: List<List<u8>>,
}

pub data ChangedElsewhere {}

pub ChangedElsewhere is Shown {
  fn text(self) -> LogLine { "another program has changed the file" }
}

// A file that's missing opens as an empty studio, and is made at the first change.
pub fn open(path: Path) -> (Document, Studio) {
  bytes = io.read(path) catch io.Error { reason: :missing, .. } {
    return (Document { path, current: Studio.new(), expected: [] }, Studio.new())
  }

  opened = saved.decode(bytes)
  (Document { path, current: opened, expected: [bytes] }, opened)
}

pub fn Document.holds(self, studio: Studio) -> Bool { @current is some(held) and held == studio }

// Refuses to write over what another program has saved since this one read the file.
pub fn Document.save(edit self, studio: Studio) {
  // The file is only ever replaced whole, and a save that failed is never taken to have worked.
  claim never uses files except [io.update]
  claim @holds(studio) == succeeds
  claim if succeeds and not (old self).holds(studio) { io.update returned _ }

  if @holds(studio) { return }
  bytes = saved.encode(studio)
  @current = none
  io.update(@path, wait: 1s, found => {
    if found is some(contents) and contents != bytes[..] and not @expected.has(copy contents) {
      fail ChangedElsewhere {}
    }

    // From here on, the save may land even if it fails.
    @expected.push_unique(bytes)
    copy bytes
  })

  @current = studio
  @expected = [bytes]
}
