import ./app { App }
import ./keyboard { Press }
import ./model { Outcome }
import ./screen { Cell, Screen }
import ./seat
import ./sneeze { Move }

// The skyline alone, in its usual place. The names are on row 1, the bars on rows 2 to 13 and the
// timeline on row 14. The present is column 9.
fn screen_of(tonight: Evening) -> Screen {
  var stage = Frame.new((80, 15))
  draw(edit stage, 1, tonight)
  Screen.new(stage)
}

test "each column is as tall as its music, or stops under the dashed line if that's too soft" (
  seed: Int,
  moves: List<Move>,
) {
  var tonight = Evening.new(seed, is_practice: true)
  for tick in 0..120 {
    if moves.get(tick / 4) is some(move) { _ = tonight.attempt(move) }
    tonight.advance()
    if tick % 30 != 29 { continue }

    seen = screen_of(tonight)
    for column in 0..80 {
      music = tonight.music.note_at(tonight.now + column - 9).loudness
      needed = if column > 9 { model.coming(tonight)?.at_next_seat else 0 } else { 0 }
      is_behind_line = music < needed and music.ceil_div(8) == needed.ceil_div(8)
      expect seen.bar_height(column, 14) == if is_behind_line { music / 8 * 8 } else { music }
    }
  }
}

test "the point of no return and the sneeze are always in view" (seed: Int, moves: List<Move>) {
  var tonight = Evening.new(seed)
  for _ in 0..10 { tonight.advance() }
  for index, move in moves.first_items(40) {
    _ = tonight.attempt(move)
    if index % 2 == 0 { tonight.advance() }
    landing = tonight.forecast() else continue

    timeline = screen_of(tonight).cells[14].map(cell => cell.glyph)
    column = 9 + landing.tick - tonight.now
    expect timeline[column - 4] == if column - 4 == 9 { '▲' } else { '┃' }
    hidden_mark = if landing.note.source is :cymbals { '★' } else { '✓' }
    expect timeline[column] == if landing.turned.is_empty() { hidden_mark } else { '✗' }
  }
}

test "a sneeze that's put off as far as it will go is still in view" {
  var tonight = Evening.new(each(0..40))
  for _ in 0..10 { tonight.advance() }
  _ = tonight.attempt(:pinch)
  while tonight.attempt(:breathe) is none {}
  seen = screen_of(tonight)
  expect seen.column_of('▼') is not none and seen.lines[14].contains("┃")
}

test "a sneeze that's under a peak doesn't cover its name" {
  var tonight = Evening.new(7)
  for _ in 0..10 { tonight.advance() }
  for move in Move.all { _ = tonight.attempt(move) }
  names = screen_of(tonight).lines[1]
  expect names.words().first() == "cymbals" and names.contains("▼")
}

fn check_skyline(state: App, seen: Screen) {
  tonight = state.evening
  coming = model.coming(tonight)
  landed = model.landed(tonight)
  for column in 0..80 {
    tick = tonight.now + column - 9
    expect seen.cells[14][column] == timeline_cell(tick, tonight.now, coming, landed)
    for row in 2..14 {
      expect seen.cells[row][column] == sky_cell(tick, (13 - row) * 8, tonight, coming)
    }
  }

  check_names(tonight, coming, seen)
}

fn timeline_cell(tick: Int, now: Int, coming: Outcome?, landed: [Outcome]) -> Cell {
  if coming is some(outcome) {
    if tick == now { return Cell('▲', screen.bold) }
    if tick == outcome.tick { return Cell(outcome.mark(), outcome.style()) }
    if tick == outcome.tick - 4 { return Cell('┃', screen.magenta) }
    if outcome.tick - 4 < tick < outcome.tick { return Cell('»', screen.magenta) }
  }

  if landed.first_where(past => past.tick == tick) is some(past) {
    return Cell(past.mark(), past.style())
  }

  if tick == now { Cell('▲', screen.bold) } else { Cell('─', screen.dim) }
}

// The cell for the eight levels of loudness above `base`. What's in front comes first.
fn sky_cell(tick: Int, base: Int, tonight: Evening, coming: Outcome?) -> Cell {
  (source, music) = model.sound_at(tonight.music, tick)
  is_behind_line =
    coming is some(outcome) and tick > tonight.now and music < outcome.at_next_seat <= base + 8
  has_music = music > base and not is_behind_line
  if coming is some(outcome) and tick == outcome.tick {
    if has_music {
      return Cell(screen.blocks[min(music - base, 8) - 1], outcome.style())
    }

    if outcome.at_next_seat > base { return Cell('▒', outcome.style()) }
    if max(music, outcome.at_next_seat) > base - 8 { return Cell('▼', outcome.style()) }
  }

  if has_music {
    style = Style { color: model.color(source), dim: tick < tonight.now }
    return Cell(screen.blocks[min(music - base, 8) - 1], style)
  }

  if coming is some(outcome) {
    if tick == outcome.tick - 4 { return Cell('┊', screen.magenta) }
    if tick > tonight.now and base < outcome.at_next_seat <= base + 8 {
      return Cell('╌', screen.dim)
    }
  }

  if tick == tonight.now { Cell('│', screen.dim) } else { Cell(' ', screen.plain) }
}

// A peak's name ends a space before its first tick of 56 or more. The applause's stops at the edge.
fn check_names(tonight: Evening, coming: Outcome?, seen: Screen) {
  var names = List.filled(80, ' ')
  for column in 0..80 {
    tick = tonight.now + column - 9
    (source, music) = model.sound_at(tonight.music, tick)
    if music < 56 or model.sound_at(tonight.music, tick - 1).1 >= 56 { continue }
    for index, letter in source.name.char_list() {
      at = column - 1 - source.name.size + index
      if at >= 0 { names[at] = letter }
    }
  }

  if tonight.now >= tonight.music.notes.size {
    for index, letter in "applause".char_list() { names[index] = letter }
  }

  // The marker of a sneeze that reaches the top row goes up here.
  if coming is some(outcome) and max(outcome.music, outcome.at_next_seat) > 88 {
    names[9 + outcome.tick - tonight.now] = '▼'
  }

  expect seen.cells[1].map(cell => cell.glyph) == names
}

test "every cell of the skyline is right all evening" {
  seat.watch(7, each(keyboard.habits), 1000, check_skyline)
}

test "every cell of the skyline is right for any player" (seed: u32, steps: List<Press?>) {
  seat.watch(seed, keyboard.habit_of(steps), 60, check_skyline)
}

// This goes by the screen alone, as a player does. The ┊ won't do, since a tall peak can cover it.
test "keys work until the ┃ reaches the present, and the sneeze comes where its ▼ was" {
  var mine = seat.at_first_tickle(each(u32(1), 2, 3, 7))
  mine.press(each("", "p", "b", "gg", "pbg"))
  seen = mine.screen()
  no_return = seen.column_of('┃') else panic("no point of no return")
  marker = seen.column_of('▼') else panic("no marker")
  mark = seen.cells[14][marker]
  is_late = each(false, true)
  mine.wait(no_return - 9 - if is_late { 0 } else { 1 })
  mine.press("b")
  expect mine.shows("Too late") == is_late and mine.shows("You breathe") != is_late
  if is_late {
    mine.wait(marker - no_return - 1)
    expect mine.shows(" of 0 ")
    mine.wait(1)
    expect mine.shows(" of 1 ") and mine.screen().cells[14][9] == mark
  }
}

test "a swell that's just too soft stays under the dashed line, and the sneeze sticks out of it" {
  var mine = seat.at_first_tickle(5)
  mine.press("p")
  before = mine.screen()
  mine.press("gggggggggg")
  after = mine.screen()
  expect after.column_of('▼') == 19
  expect mine.shows("2 heads will turn") and mine.shows("Next seat 48, music 46")
  expect (before.cells[8][19].glyph, after.cells[8][19].glyph) == ('╌', '▒')
}

// What a player reads from the dashed line has to be true, however it's drawn: music shows in its
// row exactly where a sneeze of this size would turn no heads.
fn check_dashed_line(state: App, seen: Screen) {
  tonight = state.evening
  coming = model.coming(tonight) else return
  row = seen.cells.find_where(cells => cells.any(cell => cell.glyph == '╌'))
  for column in 10..80 {
    there = Outcome.new(tonight.music, tonight.now + column - 9, coming.size)
    if row is some(line) {
      expect screen.blocks.has(seen.cells[line][column].glyph) == there.turned.is_empty()
    } else {
      expect there.turned.is_empty() or there.tick == coming.tick or there.tick == coming.tick - 4
    }
  }

  // The sneeze sticks out of the music exactly if it will be heard.
  expect (seen.column_of('▒') is none) == coming.turned.is_empty()
}

test "music breaks the dashed line just where it would hide the sneeze, all evening" {
  seat.watch(7, each(keyboard.habits), 1000, check_dashed_line)
}

test "music breaks the dashed line just where it would hide the sneeze, for any player" (
  seed: u32,
  steps: List<Press?>,
) {
  seat.watch(seed, keyboard.habit_of(steps), 60, check_dashed_line)
}

test "the ▲ stays in view as a sneeze winds up" {
  var mine = seat.at_first_tickle(1)
  while not mine.shows("NO RETURN") { mine.wait(1) }
  for windup in ["─▲»»»✗", "┃▲»»✗", "┃»▲»✗", "┃»»▲✗"] {
    expect mine.shows(windup) and mine.screen().column_of('▲') == 9
    mine.wait(1)
  }
}

test "the applause keeps its name while it fills the skyline" {
  var mine = seat.at_first_tickle(7, is_practice: true), ticks_filled = 0
  last_note = mine.state.evening.music.notes.size
  while mine.state.evening.now < last_note - 10 { mine.state.advance() }
  while mine.state.phase is :playing {
    expect mine.screen().style_of(1, "applause") == Style { color: model.color(:applause) }
    if mine.state.evening.now >= last_note + 9 { ticks_filled += 1 }
    mine.press("p")
    mine.wait(1)
  }

  expect ticks_filled > 20
}
