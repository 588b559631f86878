import ./app { App }
import ./keyboard { Press }
import ./model
import ./screen { Screen }
import ./seat { Seat }

const subjects = [
  "The Critic",
  "The Duchess",
  "The Student",
  "The Colonel",
  "Your date",
  "The Bishop",
  "The Dentist",
]

const banner = Style { color: :red, bold: true, reverse: true }

fn check_usher(state: App, seen: Screen) {
  tonight = state.evening
  mentions = seen.lines.filter(line => line.contains("usher")).map(line => line.trim())
  expect seen.lines[17].contains("This is practice") == tonight.is_practice
  if tonight.is_practice {
    expect mentions.is_empty()
  } else if model.patience_after(state.seed, model.landed(tonight)).find(0) is some(index) {
    expect mentions == ["{subjects[index]} has called the usher."]
    expect seen.lines[16].trim() == "\"{parting_line(Neighbor.all[index])}\""
  } else if model.patience_ahead(state.seed, tonight).find(0) is some(index) {
    expect mentions == ["WARNING: {subjects[index]} will call the usher!"]
    expect seen.style_of(17, mentions[0]) == banner
  } else {
    expect mentions.is_empty()
  }
}

test "the warning and the complaint show just when they should, all evening" {
  seat.watch(each(u32(7), 11), each(keyboard.habits), 1000, check_usher)
}

test "the warning and the complaint show just when they should, for any player" (
  seed: u32,
  steps: List<Press?>,
) {
  seat.watch(seed, keyboard.habit_of(steps), 100, check_usher)
}

test "concert 0 warns of the duchess from the ninth tickle on, and then she has her say" {
  var mine = seat.at_first_tickle(0)
  while mine.state.evening.landings.size < 8 or mine.state.evening.building is none {
    expect not mine.shows("usher")
    mine.wait(1)
  }

  while mine.state.evening.now < 297 {
    expect mine.shows("The Duchess will call the usher")
    mine.press(" ")
    expect mine.shows("Paused") and mine.shows("The Duchess will call the usher")
    mine.press(" ")
    if mine.shows("NO RETURN") { mine.press("pbg") }
    expect mine.shows("The Duchess will call the usher")
    mine.wait(1)
  }

  for _ in 0..10 {
    expect mine.shows("The Duchess has called the usher") and mine.shows("the seat burned")
    mine.press("pbg\r")
    mine.wait(1)
  }

  expect mine.state.evening.now == 307 and mine.shows("9 sneezes")
}

test "a sneeze that would cost all that's left brings the warning, and one less takes it away" {
  var mine = seat.at_first_tickle(10250229)
  while mine.state.evening.now < 261 { mine.state.advance() }
  expect mine.shows("Size 50 ") and mine.shows("music 18") and mine.shows("Colonel* 20 -20")
  expect mine.shows("The Colonel will call the usher")
  mine.press("b")
  expect mine.shows("Size 56 ") and mine.shows("music 25") and mine.shows("Colonel* 20 -19")
  expect not mine.shows("usher")
}

test "each neighbor has a parting line of their own" {
  expect Set.of(Neighbor.all.map(neighbor => parting_line(neighbor))).size == 7
  expect Neighbor.all.map(neighbor => subject(neighbor)).join(",") == subjects.join(",")
}
