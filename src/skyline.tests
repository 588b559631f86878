import ./sneeze { Move }

// The timeline is row 13 of these.
fn picture(tonight: Evening) -> List<List<Char>> {
  var stage = Frame.new((80, 14))
  draw(edit stage, 0, tonight)
  stage.text().lines().map(line => line.pad_end(80).char_list())
}

// Reads a bar's height back from the screen.
fn height_at(cells: [List<Char>], column: Int) -> Int {
  cells[1..13].sum(row => " ▁▂▃▄▅▆▇█".char_list().find(row[column]) else 0)
}

test "each column is exactly as tall as the music on its tick" (seed: Int, moves: List<Move>) {
  var tonight = Evening.new(seed)
  for tick in 0..120 {
    if moves.get(tick / 4) is some(move) { _ = tonight.attempt(move) }
    tonight.advance()
    if tick % 30 != 29 { continue }

    cells = picture(tonight)
    for column in 0..80 {
      expect height_at(cells, column) == tonight.score.note_at(tonight.now + column - 9).loudness
    }
  }
}

test "the point of no return and the sneeze are always in view" (seed: Int, moves: List<Move>) {
  var tonight = Evening.new(seed)
  for _ in 0..10 { tonight.advance() }
  for index, move in moves.first_items(40) {
    _ = tonight.attempt(move)
    if index % 2 == 0 { tonight.advance() }
    landing = tonight.forecast() else continue

    timeline = picture(tonight)[13]
    column = 9 + landing.tick - tonight.now
    expect timeline[column - 4] == '┃'
    hidden_mark = if landing.note.source is :cymbals { '★' } else { '✓' }
    expect timeline[column] == if landing.turned.is_empty() { hidden_mark } else { '✗' }
  }
}

test "a sneeze that's put off as far as it will go is still in view" {
  var tonight = Evening.new(each(0..40))
  for _ in 0..10 { tonight.advance() }
  _ = tonight.attempt(:pinch)
  while tonight.attempt(:breathe) is none {}
  expect picture(tonight).any(row => row.has('▼')) and picture(tonight)[13].has('┃')
}

test "a sneeze that's under a peak doesn't cover its name" {
  var tonight = Evening.new(7)
  for _ in 0..10 { tonight.advance() }
  for move in Move.all { _ = tonight.attempt(move) }
  var stage = Frame.new((80, 14))
  draw(edit stage, 0, tonight)
  expect stage.text().lines()[0].words().first() == "cymbals" and picture(tonight)[0].has('▼')
}
