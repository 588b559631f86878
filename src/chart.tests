import ./model
import ./player
import ./screen { Cell, Screen }
import ./seat
import ./sneeze { Move }

fn screen_of(tonight: Evening, standing: Standing = Standing { trouble: :no_home }) -> Screen {
  var stage = Frame.new((80, 24))
  draw(edit stage, tonight, standing)
  Screen.new(stage)
}

fn chart_of(tonight: Evening) -> Text { screen_of(tonight).lines.join("\n") }

// Makes the same moves on every tick. It's practice by default, so that the whole concert is
// played.
fn played(seed: Int, moves: [Move], is_practice: Bool = true) -> Evening {
  var tonight = Evening.new(seed, is_practice)
  while not tonight.is_over() {
    for move in moves { _ = tonight.attempt(move) }
    tonight.advance()
  }

  tonight
}

// Works out what the chart should say from each sneeze's size and tick alone.
fn check_chart(concert: Int, tonight: Evening) {
  fades = [18, 6, 12, 12, 6, 12, 18]
  var marks = "", heads = List<Text>(), turns = [0; 7]
  for landing in tonight.landings {
    note = tonight.music.note_at(landing.tick)
    var count = 0
    for index, fade in fades {
      if landing.size - fade > note.loudness {
        turns[index] += 1
        count += 1
      }
    }

    marks.add(if count > 0 { "✗" } else if note.source is :cymbals { "★" } else { "✓" })
    if count > 0 { heads.push("{count}") }
  }

  text = chart_of(tonight)
  lines = text.lines()
  noun = if tonight.landings.size == 1 { "sneeze" } else { "sneezes" }
  expect lines[1].trim()
    == "{tonight.landings.size} {noun}: {marks.count("★")} hidden by cymbals, "
      + "{marks.count("✓")} by other sounds, {marks.count("✗")} heard"
  expect lines[14].replace("─", "").trim() == marks
  expect lines[15].words().map(word => "{word}")[1..] == heads
  left = model.patience_after(concert, model.landed(tonight))
  for index, neighbor in Neighbor.all {
    tally = if turns[index] == 0 {
      "never turned"
    } else {
      "turned {"{turns[index]}".pad_start(2)} "
    }

    expect text.contains("{neighbor.title} ({left[index]})".pad_end(16) + tally)
  }

  expect lines[22].ends_with("(patience left)")
  label = if tonight.is_practice { "Practice score" } else { "Score" }
  expect lines[17] == " Scores can't be saved: no home folder is set"
  expect lines[18] == " {label} {model.landed(tonight).sum(outcome => outcome.points())}"
  if not tonight.is_practice and left.find(0) is some(index) {
    expect lines[0].trim().starts_with("You were shown out. ")
      and lines[0].ends_with(" {Neighbor.all[index].title} complained.")
  } else {
    expect lines[0].trim() == verdict(heads.size, tonight.landings.size)
  }

  check_bars(model.landed(tonight), screen_of(tonight))
  check_tallies(turns, tonight.landings.size, lines[19..])
}

// Above each mark are the sneeze's bar and then the music's, equally wide, and nothing else stands
// on the floor.
fn check_bars(landed: [model.Outcome], seen: Screen) {
  var column = 7
  for outcome in landed {
    while seen.cells[14][column].glyph == '─' {
      expect seen.bar_height(column, 14) == 0
      column += 1
    }

    expect seen.cells[14][column] == Cell(outcome.mark(), outcome.style())
    if not outcome.turned.is_empty() {
      expect seen.cells[15][column].glyph.to_digit(10) == outcome.turned.size
    }

    width = seen.cells[13][column..].find_where(cell => cell.style != outcome.style())
      else panic("no room for the music")
    expect width > 0
    for offset in 0..width {
      music_column = column + width + offset
      expect seen.bar_height(column + offset, 14) == outcome.at_next_seat
      expect seen.bar_height(music_column, 14) == outcome.music
      if outcome.music > 0 {
        expect seen.cells[13][music_column].style == Style { color: model.color(outcome.source) }
      }
    }

    column += 2 * width
  }

  for rest in column..80 { expect seen.bar_height(rest, 14) == 0 }
}

// A neighbor has a block for each turn, unless there were too many sneezes for that to fit.
fn check_tallies(turns: [Int], sneezes: Int, lines: [Str]) {
  for index, neighbor in Neighbor.all {
    line = lines.first_where(line => line.contains(neighbor.title)) else panic("not on the chart")
    after_title = line.cut_text(neighbor.title).1 else ""
    blocks = after_title.words().get(3) else ""
    expected = if sneezes <= 13 { turns[index] } else { (turns[index] * 13).ceil_div(sneezes) }
    expect blocks.count("■") == expected
  }
}

test "the chart has every sneeze, and everyone who turned" (seed: Int, moves: List<Move>) {
  for is_practice in [false, true] {
    check_chart(seed, played(seed, moves.first_items(10), is_practice))
  }
}

test "the chart has room for an evening of sneezes that were all provoked at once" {
  concert = each(0..50)
  tonight = played(concert, List.filled(10, Move.glance))
  expect tonight.landings.size > 20
  check_chart(concert, tonight)
}

// However they're played, the first 20,000 concerts have about 30 sneezes at most.
test "each sneeze has its own two bars, for as many as 36 sneezes" {
  busy = played(7, List.filled(10, Move.glance))
  outcomes = model.landed(busy)
  picks = List.filled_by(each(1..=36), index => index % outcomes.size)
  var stage = Frame.new((80, 24))
  draw_sneezes(edit stage, picks.map(pick => busy.landings[pick]))
  check_bars(picks.map(pick => outcomes[pick]), Screen.new(stage))
}

test "the verdict depends on how the evening went" {
  perfect = player.play_well(7)
  check_chart(7, perfect)
  expect chart_of(perfect).contains("perfect stillness")
  expect chart_of(played(7, [])).contains("concerto for nose")
}

test "the duchess and the date, who hear the same, have equal bars on either side of the chart" {
  tonight = played(each(0..50), List.filled(10, Move.glance))
  lines = screen_of(tonight).lines
  expect lines[19].cut_text("Your date").1?.count("■") == lines[20].cut_text("Bishop").0.count("■")
}

test "with 17 sneezes, the neighbors' bars are scaled down" {
  lines = screen_of(played(8, [])).lines
  expect lines[1].trim().starts_with("17 sneezes")
  expect lines[19].starts_with(" Critic (23)     turned 10 {"■".repeat(8)} ")
  expect lines[20].starts_with(" Duchess (0)     turned 16 {"■".repeat(13)} ")
}

test "each verdict has its share of heard sneezes" {
  (heard, words) = each(
    (0, "perfect stillness"),
    (1, "slight draft"),
    (3, "slight draft"),
    (4, "woodwind"),
    (8, "woodwind"),
    (9, "concerto for nose"),
    (12, "concerto for nose"),
  )
  expect verdict(heard, 12).contains(words)
}

test "the legend names every mark and every color" {
  seen = screen_of(played(7, []), Standing {})
  expect seen.lines[16] == " Left bar: sneeze  ★ hidden by cymbals  ✓ by other sounds  ✗ heard"
  expect seen.style_of(16, "✓ by") == screen.green and seen.style_of(16, "✗ heard") == screen.red
  expect seen.lines[2].starts_with(" loud") and seen.lines[13].starts_with(" soft")
  for source in Source.all {
    expect seen.style_of(17, "■{source}") == Style { color: model.color(source) }
  }
}

test "the chart is what the player sees when the concert ends" {
  var mine = seat.at_first_tickle(7, is_practice: each(false, true))
  while mine.state.phase is :playing { mine.wait(1) }
  expect mine.screen().cells[..23] == screen_of(mine.state.evening).cells[..23]
  check_chart(7, mine.state.evening)
}

test "the headline says who had me shown out" {
  expect screen_of(played(0, [], is_practice: false)).lines[0].trim()
    == "You were shown out. The Duchess complained."
}
