fn score_for(seed: Int) -> Score {
  var rng = random.new(seed)
  compose(edit rng)
}

test "a seed always gives the same music, and another gives different music" {
  expect score_for(1) == score_for(1) and score_for(1) != score_for(2)
}

test "the concert opens with the slow movement, and is mostly quiet" (seed: Int) {
  notes = score_for(seed).notes
  var movements = notes.map(note => note.movement)
  movements.dedup()
  expect movements == [:adagio, :nocturne, :finale]
  expect notes.count(note => note.loudness < 34) * 3 > notes.size * 2
}

test "every movement has cymbals that would hide the largest sneeze" (seed: Int) {
  notes = score_for(seed).notes
  for movement in Movement.all {
    expect notes.any(
      note => note.movement == movement
        and note.source is :cymbals
        and hall.who_hears(96, note.loudness).is_empty()
    )
  }
}

test "applause follows the last note, and doesn't stop" {
  score = score_for(1)
  expect score.note_at(score.notes.size - 1).source == :strings
  expect score.note_at(score.notes.size + each(0, 1_000_000)).source == :applause
}
