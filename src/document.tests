import sim
import system { FakeDisk }
import ./samples { shape, stocked, studio_with }

with Fs, Disk, FileInfo, FileControl = FakeDisk.new()

fn lone(name: Str) -> Studio { studio_with(shape(name)) }
fn on_disk() -> Studio { saved.decode(io.read("m.json")) }

fn open_stocked() -> Document {
  io.save("m.json", saved.encode(stocked()))
  open("m.json").0
}

test "a file that can't be read doesn't open as an empty studio" {
  io.save("m.json", saved.encode(stocked()))
  Fs.denied = ["m.json"]
  expect open("m.json") fails io.Error { reason: :denied, .. }
}

test "a file that can no longer be read isn't written over" {
  var document = open_stocked()
  Fs.denied = ["m.json"]
  expect document.save(lone("Mine")) fails io.Error { reason: :denied, .. }
  Fs.denied = []
  expect on_disk() == stocked()
}

test "what another program has written is left alone, even in a file that was new" {
  var document = if each(true, false) { open_stocked() } else { open("m.json").0 }
  theirs = each(saved.encode(lone("Theirs")), copy "shopping list".bytes, [])
  io.save("m.json", theirs)
  for name in ["First", "Second"] { expect document.save(lone(name)) fails ChangedElsewhere {} }

  expect io.read("m.json") == theirs
}

test "so is an earlier version that somebody has put back" {
  var document = open_stocked()
  document.save(lone("First"))
  io.save("m.json", saved.encode(stocked()))
  expect document.save(lone("Second")) fails ChangedElsewhere {}
  expect on_disk() == stocked()
}

test "so is a version that this program once tried to save, and was refused" {
  var document = open_stocked()
  io.save("m.json", saved.encode(lone("Theirs")))
  expect document.save(lone("Both")) fails ChangedElsewhere {}
  io.save("m.json", saved.encode(lone("Both")))
  expect document.save(lone("Mine")) fails ChangedElsewhere {}
  expect on_disk() == lone("Both")
}

// There are few versions, so that the two programs often write the same one.
type Version = a | b | c
type Turn = mine(Version) | theirs(Version)

test "whoever saves in whatever order, only what this program last saved is written over" (
  turns: List<Turn>,
) {
  io.save("m.json", saved.encode(lone("a")))
  var document = open("m.json").0, last_saved = lone("a")
  for turn in turns {
    match turn {
      :theirs(version) => io.save("m.json", saved.encode(lone(version.name)))
      :mine(version) => {
        (before, wanted) = (on_disk(), lone(version.name))
        if document.holds(wanted) { continue }
        if before == last_saved or before == wanted {
          document.save(wanted)
          last_saved = wanted
          expect on_disk() == wanted
        } else {
          expect document.save(wanted) fails ChangedElsewhere {}
          expect on_disk() == before
        }
      }
    }
  }
}

test "a file that has been deleted is made again" {
  var document = open_stocked()
  io.remove("m.json")
  document.save(lone("Mine"))
  expect on_disk() == lone("Mine")
}

// The failed save may have replaced the file. Then that isn't another program's work, and going
// back to the first studio has to be saved too.
test "wherever a save fails, the next one is kept, even if it's an undo" {
  var document = open_stocked()
  simulate(() => document.save(lone("Lost")) catch _ {})
  expect on_disk() == stocked() or on_disk() == lone("Lost")

  next = each(stocked(), lone("Next"))
  document.save(next)
  Disk.restart(Sim.below(9))
  expect on_disk() == next
}
