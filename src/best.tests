// Reading and saving the best score's file, whatever state it's in.
import system { FakeDisk, FakeLog }
import tasks
import ./best_file { holds, home, path }

with Fs, Disk, FileInfo, FileControl = FakeDisk.new(), Log = FakeLog.new()

const nine_hundred = `{"score":900,"concert":7}`
const first = Best { score: 900, concert: 7 }

test "no file means no best, and the first score is a new one" {
  io.make_folders(home)
  expect look_up(path) == Standing {} and Fs.files.is_empty()
  expect submit(path, first) == Standing { best: first, is_new: true }
  expect holds(nine_hundred) and look_up(path) == Standing { best: first }
}

test "a tie or a lower score leaves the file as it is" {
  best_file.write(nine_hundred + "\n")
  expect submit(path, Best { score: each(0, 899, 900), concert: 8 }) == Standing { best: first }
  expect holds(nine_hundred + "\n")
}

test "one more point is a new best" {
  best_file.write(nine_hundred)
  better = Best { score: 901, concert: 4294967295 }
  expect submit(path, better) == Standing { best: better, is_new: true }
  expect look_up(path) == Standing { best: better }
}

test "a higher score that another window saved meanwhile stands" {
  best_file.write(nine_hundred)
  expect look_up(path).best == first
  theirs = Best { score: 1200, concert: 3 }
  _ = submit(path, theirs)
  expect submit(path, Best { score: 1100, concert: 8 }) == Standing { best: theirs }
  expect look_up(path).best == theirs
}

test "a file that isn't understood is left alone" {
  contents = each(
    "banana",
    "",
    `{"score":900}`,
    `{"score":-1,"concert":7}`,
    `{"score":900,"concert":7,"player":"Ada"}`,
    nine_hundred + "banana",
    "banana".repeat(1000),
  )
  best_file.write(contents)
  expect look_up(path) == Standing { trouble: :not_understood }
  expect submit(path, Best { score: 1000, concert: 8 }) == Standing { trouble: :not_understood }
  expect holds(contents)
}

test "a file that can't be read is left alone" {
  best_file.write(nine_hundred)
  Fs.denied = [path.display()]
  expect look_up(path) == Standing { trouble: :unreadable }
  expect submit(path, Best { score: 1000, concert: 8 }) == Standing { trouble: :unreadable }
  Fs.denied = []
  expect holds(nine_hundred)
}

test "a folder or a pipe in the file's place holds nothing up" {
  io.make_folders(home)
  each(io.make_folders(path), file_details.make_pipe(path, 0o644))
  expect look_up(path) == Standing { trouble: :unreadable }
  expect submit(path, first) == Standing { trouble: :unreadable }
}

test "if the file can't be written, the old best stands, and no new one is announced" {
  best_file.write(nine_hundred)
  each(
    file_details.chmod(path, 0o444),
    file_details.chmod(home, 0o555),
    { Fs.free_bytes = 0 },
    Disk.publish.answer_next(:failed(:busy)),
  )
  expect submit(path, Best { score: 1000, concert: 8 })
    == Standing { best: first, trouble: :unwritable }
  expect holds(nine_hundred)
}

test "with no home folder, nothing can be saved" {
  expect look_up(none) == Standing { trouble: :no_home }
  expect submit(none, first) == Standing { trouble: :no_home }

  // This one is set, but doesn't exist.
  expect submit(path, first) == Standing { trouble: :unwritable }
}

test "windows that finish together leave the highest score" {
  io.make_folders(home)
  if each(false, true) { best_file.write(nine_hundred) }
  entries = [1100, 1200, 1000].map(score => Best { score, concert: u32(score) })
  standings = simulate(only: [], () => tasks.map(entries, entry => submit(path, entry)))
  expect look_up(path).best == entries[1] and standings[1].is_new
  for index, standing in standings {
    expect standing.trouble is none and standing.is_new == (standing.best == entries[index])
    expect standing.best is some(best) and best.score >= entries[index].score
  }
}

test "a file that's spoiled while a save waits its turn isn't understood" {
  best_file.write(nine_hundred)
  (standing, _) = tasks.all(
    () => {
      _ = tasks.sleep(1s)
      submit(path, Best { score: 1000, concert: 8 })
    },
    () => io.update(path, _ => {
      _ = tasks.sleep(2s)
      copy "banana".bytes
    }),
  )
  expect standing == Standing { trouble: :not_understood } and holds("banana")
}

test "a power cut during a save leaves the old best or the new one" {
  io.make_folders(home)
  _ = submit(path, first)
  better = Best { score: 1000, concert: 8 }
  Disk.power_loss_after = each(0..20)
  standing = submit(path, better)
  Disk.restart(each(0..10))
  expect look_up(path).best == better or look_up(path).best == first and not standing.is_new
}
