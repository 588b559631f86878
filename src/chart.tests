import ./player
import ./sneeze { Move }

fn chart_of(tonight: Evening) -> Text {
  var stage = Frame.new((80, 24))
  draw(edit stage, tonight)
  stage.text()
}

// Makes the same moves on every tick.
fn played(seed: Int, moves: [Move]) -> Evening {
  var tonight = Evening.new(seed)
  while not tonight.is_over() {
    for move in moves { _ = tonight.attempt(move) }
    tonight.advance()
  }

  tonight
}

// Works out what the chart should say from each sneeze's size and tick alone.
fn check_chart(tonight: Evening) {
  fades = [18, 6, 12, 12, 6, 12, 18]
  var marks = "", heads = List<Text>(), turns = [0; 7]
  for landing in tonight.landings {
    note = tonight.score.note_at(landing.tick)
    var count = 0
    for index, fade in fades {
      if landing.size - fade > note.loudness {
        turns[index] += 1
        count += 1
      }
    }

    marks.add(if count > 0 { "✗" } else if note.source is :cymbals { "★" } else { "✓" })
    if count > 0 { heads.push("{count}") }
  }

  text = chart_of(tonight)
  lines = text.lines()
  expect lines[1].trim()
    == "{tonight.landings.size} sneezes: {marks.count("★")} hidden by cymbals, "
      + "{marks.count("✓")} by other sounds, {marks.count("✗")} heard"
  expect lines[14].replace("─", "").trim() == marks
  expect lines[15].words().map(word => "{word}")[1..] == heads
  for index, neighbor in Neighbor.all {
    tally = if turns[index] == 0 {
      "never turned"
    } else {
      "turned {"{turns[index]}".pad_start(2)} "
    }

    expect text.contains(neighbor.title.pad_end(10) + tally)
  }
}

test "the chart has every sneeze, and everyone who turned" (seed: Int, moves: List<Move>) {
  check_chart(played(seed, moves.first_items(10)))
}

test "the chart has room for an evening of sneezes that were all provoked at once" {
  tonight = played(each(0..50), List.filled(10, Move.glance))
  expect tonight.landings.size > 20
  check_chart(tonight)
}

test "the review depends on how the evening went" {
  perfect = player.play_well(7)
  check_chart(perfect)
  expect chart_of(perfect).contains("perfect stillness")
  expect chart_of(played(7, [])).contains("concerto for nose")
}
