// Which evenings count toward the best score, when it's saved, and what the screens say about it.
import file_details
import io
import tasks
import ./best_file { record }
import ./evening { Evening }
import ./player
import ./screen
import ./seat { Seat }

with Fs, Disk, FileInfo, FileControl = best_file.disk_with_home()

fn saved() -> Best? { best.look_up(best_file.path).best }

// More good sneezes than any concert has.
const every_sneeze = Int.max_value()

// Plays concert 7 almost to its end: well for this many sneezes, and then not at all.
fn before_chart(
  is_practice: Bool = false,
  good_sneezes: Int = every_sneeze,
  ticks_left: Int = 1,
  file: Path? = best_file.path,
) -> Seat {
  var mine = Seat.new(7, is_practice, file)
  mine.press("\r")
  play_on(edit mine, good_sneezes, ticks_left)
  mine
}

fn play_on(edit mine: Seat, good_sneezes: Int, ticks_left: Int) {
  edit state = mine.state
  keys = player.keys_for(state.seed)
  while not is_over_in(state.evening, ticks_left) {
    if keys.get(state.evening.now) is some(move) and state.evening.landings.size < good_sneezes {
      state.attempt(move)
    }

    state.advance()
  }

  _ = mine.look()  // A glance may have started a new beat, which the view has yet to see.
}

fn is_over_in(take tonight: Evening, ticks: Int) -> Bool {
  var later = tonight
  for _ in 0..ticks { later.advance() }
  later.is_over()
}

fn last_tick(edit mine: Seat) -> Text {
  mine.wait(1)
  mine.screen().lines[18].trim()
}

fn full_marks() -> Size { player.play_well(7).score() }

test "a new best is saved as the chart appears, and is announced for as long as that's up" {
  score = full_marks()
  if each(false, true) { best_file.write(record(score - 1, 3)) }
  before = saved()
  var mine = before_chart()
  expect saved() == before
  for _ in 0..3 {
    expect last_tick(edit mine) == "Score {score}   A new best!   Best {score} (concert 7)"
    expect saved() == Best { score: score, concert: 7 }
    mine.press("pbg ")
  }

  mine.press("r")
  while mine.state.phase is :playing { mine.wait(1) }
  expect mine.screen().lines[18].ends_with("   Best {score} (concert 7)")
    and not mine.shows("new best")
}

test "a skip to the chart saves a new best, which F there leaves announced" {
  score = full_marks()
  var mine = before_chart(ticks_left: 3)
  end = mine.state.evening.now + 3
  for _ in 0..2 {
    mine.press(each("f", "ff"))
    expect mine.state.evening.now == end
    expect mine.shows("Score {score}   A new best!   Best {score} (concert 7)")
  }

  var next = Seat.new(1, best_file: best_file.path)
  expect next.shows("take your seat") and next.shows("Best {score} (concert 7)")
}

test "a skip to the chart is saved even if the next key leaves it at once" {
  var mine = before_chart(ticks_left: 3)
  mine.press(each("fr", "f\r", "fq"))
  expect saved() == Best { score: full_marks(), concert: 7 }
}

test "a tie or a higher score stands, even if another window saved it during the concert" {
  theirs = full_marks() + each(0, 100)
  best_file.write(record(each(1, theirs), 3))
  var mine = before_chart()
  best_file.write(record(theirs, 3))
  expect last_tick(edit mine) == "Score {full_marks()}   Best {theirs} (concert 3)"
  expect saved() == Best { score: theirs, concert: 3 }
}

test "being shown out doesn't count, and nor does practice" {
  is_practice = each(false, true)
  var mine = before_chart(is_practice, good_sneezes: if is_practice { every_sneeze } else { 2 })
  has_best = each(false, true)
  if has_best { best_file.write(record(1, 3)) }
  changes = Fs.changes_tried
  line = last_tick(edit mine)
  expect mine.state.evening.score() > 100 and mine.shows("shown out") != is_practice
  expect line.ends_with(if has_best { "   Best 1 (concert 3)" } else { "   No best score yet" })
  expect not line.contains("new best") and Fs.changes_tried == changes
}

test "an evening that doesn't count still reads the best afresh for its chart" {
  is_practice = each(false, true)
  var mine = before_chart(is_practice, good_sneezes: 0)
  best_file.write(record(900, 3))
  expect last_tick(edit mine).ends_with("   Best 900 (concert 3)")
}

test "leaving on the last tick saves nothing" {
  var mine = before_chart()
  mine.press("q")
  expect mine.session.has_quit() and Fs.files.is_empty()
}

test "with a file that isn't understood, every chart says that scores can't be saved" {
  best_file.write("banana")
  var mine = before_chart(each(false, true), good_sneezes: each(0, every_sneeze))
  expect last_tick(edit mine).ends_with("core {mine.state.evening.score()}")
  expect mine.shows("Scores can't be saved: ~/.hold-that-sneeze isn't understood")
  expect best_file.holds("banana")
}

test "a score that can't be written is shown beside the old best" {
  best_file.write(record(1, 4294967295))
  Fs.free_bytes = 0
  var mine = before_chart()
  expect last_tick(edit mine) == "Score {full_marks()}   Best 1 (concert 4294967295)"
  expect mine.screen().style_of(17, "Scores can't be saved: ~/.hold-that-sneeze can't be written")
    == screen.red
}

fn warnings(edit mine: Seat) -> List<Text> {
  mine.screen().lines.filter(line => line.contains("can't be saved")).map(line => "{line.trim()}")
}

test "whatever keeps the best from being read, the opening screen and every chart say what" {
  var file: Path? = best_file.path
  unreadable = "~/.hold-that-sneeze can't be read"
  not_understood = "~/.hold-that-sneeze isn't understood"
  (_, reason) = each(
    ({ file = none }, "no home folder is set"),
    (io.make_folders(best_file.path), unreadable),
    (file_details.make_pipe(best_file.path, 0o644), unreadable),
    (
      {
        best_file.write(record(900, 3))
        file_details.chmod(best_file.path, 0o200)
      },
      unreadable,
    ),
    (best_file.write(""), not_understood),
    (best_file.write(`{"score":900}`), not_understood),
    (best_file.write(`{"score":900,"concert":3}`.pad_end(5000)), not_understood),
  )
  (is_practice, good_sneezes) = each((false, every_sneeze), (false, 0), (true, every_sneeze))
  changes = Fs.changes_tried

  var arriving = Seat.new(u32.max_value(), is_practice, file)
  expect warnings(edit arriving) == ["Scores can't be saved: {reason}"]

  var mine = before_chart(is_practice, good_sneezes, file: file)
  mine.wait(1)
  expect warnings(edit mine) == ["Scores can't be saved: {reason}"]
  expect not arriving.shows("No best") and not mine.shows("best") and Fs.changes_tried == changes
}

test "whatever else stops a save, the chart says that the file can't be written" {
  best_file.write(record(900, 3))
  each(file_details.chmod(best_file.path, 0o444), file_details.chmod(best_file.home, 0o555), {
    Fs.free_bytes = 0
  })

  var arriving = Seat.new(7, best_file: best_file.path)
  expect arriving.shows("Best 900 (concert 3)") and warnings(edit arriving).is_empty()

  var mine = before_chart()
  expect last_tick(edit mine) == "Score {full_marks()}   Best 900 (concert 3)"
  expect warnings(edit mine) == ["Scores can't be saved: ~/.hold-that-sneeze can't be written"]
}

test "the file is busy if another window holds it for over two seconds" {
  best_file.write(record(900, 3))
  is_too_long = each(false, true)
  var mine = before_chart()
  _ = tasks.all(
    () => {
      _ = tasks.sleep(1s)
      mine.wait(1)
    },
    () => io.update(best_file.path, _ => {
      _ = tasks.sleep(if is_too_long { 3500ms } else { 2500ms })
      copy `{"score":950,"concert":3}`.bytes
    }),
  )
  expect mine.shows("Scores can't be saved: ~/.hold-that-sneeze is busy") == is_too_long
  expect mine.shows("A new best!") != is_too_long
}

type Fault = unreadable | full

// One evening of a sitting, and the state of the file as its chart appears. Another window may
// have just finished too, with a score that's this far from mine.
data Round { is_replay: Bool, plays_well: Bool, fault: Fault?, rival_lead: Lead? }

type Lead = Int where -1 <= it <= 1

fn beats(entry: Best, other: Best?) -> Bool { entry.score > (other?.score else -1) }

// Checks each chart against a list of every score that has counted so far.
fn check_sitting(first_concert: u32, rounds: [Round]) {
  var mine = Seat.new(first_concert, best_file: best_file.path), counted = List<Best>()
  for index, round in rounds {
    mine.press(if round.is_replay and index > 0 { "r" } else { "\r" })
    play_on(edit mine, if round.plays_well { every_sneeze } else { 0 }, 1)
    own = Best { score: mine.state.evening.score(), concert: mine.state.seed }
    counts = mine.state.evening.complainer() is none
    is_my_highest = counts and counted.all(earlier => beats(own, earlier))
    if counts { counted.push(own) }
    if round.rival_lead is some(lead) {
      theirs = Best { score: max(own.score + lead, 0), concert: 3 }
      if beats(theirs, saved()) { best_file.write(record(theirs.score, 3)) }
    }

    var expected = saved()
    is_new = round.fault is none and is_my_highest and beats(own, expected)
    is_owed = counted.any(entry => beats(entry, expected))
    for entry in counted {
      if round.fault is none and beats(entry, expected) { expected = entry }
    }

    if round.fault is some(:unreadable) { Fs.denied = [best_file.path.display()] }
    if round.fault is some(:full) { Fs.free_bytes = 0 }
    mine.wait(1)
    (Fs.denied, Fs.free_bytes) = ([], 1_000_000)
    expect saved() == expected and mine.shows("A new best!") == is_new
    expect mine.shows("can't be read") == (round.fault is some(:unreadable))
    expect mine.shows("can't be written") == (round.fault is some(:full) and is_owed)
  }
}

test "a waiting score outlasts a second failure, whatever evenings come after it" {
  first = Round { is_replay: false, plays_well: true, fault: :full, rival_lead: none }
  second = Round { ..first, is_replay: each(false, true), plays_well: each(false, true) }
  third = Round { ..first, is_replay: true, plays_well: each(false, true), fault: none }
  check_sitting(each(u32(0), 7), [first, second, third])
}

test "any chart that can save leaves the highest score of the sitting, and the earliest on a tie" (
  concert: u32,
  rounds: [Round; 4],
) {
  check_sitting(concert, rounds)
}
