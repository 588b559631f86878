// The best score's file, for tests to set up and read back without the game's help.
import io
import system { FakeDisk }

pub const home: Path = "/home/ada"
pub const path: Path = "/home/ada/.hold-that-sneeze"

// It has an empty home folder.
pub fn disk_with_home() -> FakeDisk {
  var disk = FakeDisk.new()
  disk.folders[home.display()] = true
  disk
}

// The file's form is written out, so that a change to it is noticed.
pub fn record(score: Int, concert: Int) -> Text { "\{\"score\":{score},\"concert\":{concert}}" }

// This writes in place, since a save would wait for any window that holds the file.
pub fn write(contents: Str) {
  io.make_folders(home)
  file = io.open_to_write(path)
  file.resize(0)
  file.write_at(0, contents)
}

pub fn holds(contents: Str) -> Bool { io.read(path) == contents.bytes }
