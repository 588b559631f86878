fn music_for(seed: Int) -> Music {
  var rng = random.new(seed)
  compose(edit rng)
}

test "a seed always gives the same music, and another gives different music" {
  expect music_for(1) == music_for(1) and music_for(1) != music_for(2)
}

test "the concert opens with the slow movement, and is mostly quiet" (seed: Int) {
  notes = music_for(seed).notes
  var movements = notes.map(note => note.movement)
  movements.dedup()
  expect movements == [:adagio, :nocturne, :finale]
  expect notes.count(note => note.loudness < 34) * 3 > notes.size * 2
}

test "every movement has cymbals that would hide the largest sneeze" (seed: Int) {
  notes = music_for(seed).notes
  for movement in Movement.all {
    expect notes.any(
      note => note.movement == movement
        and note.source is :cymbals
        and hall.who_hears(96, note.loudness).is_empty()
    )
  }
}

test "applause follows the last note, and doesn't stop" {
  music = music_for(1)
  expect music.note_at(music.notes.size - 1).source == :strings
  expect music.note_at(music.notes.size + each(0, 1_000_000)).source == :applause
}

test "each movement has four peaks, narrower than the last movement's" (seed: Int) {
  peaks = music_for(seed).notes
    .chunks_by(note => note.source)
    .filter(run => run[0].source is :horns | :timpani | :cymbals)
  widths = peaks.map(run => {
    top = run.map(note => note.loudness).max()
    (run[0].movement, run.count(note => note.loudness == top))
  })

  expect widths
    == List.filled(4, (Movement.adagio, 3))
      + List.filled(4, (Movement.nocturne, 2))
      + List.filled(4, (Movement.finale, 1))
}

test "between two movements, there's coughing that would hide a sneeze" (seed: Int) {
  notes = music_for(seed).notes
  covers =
    notes.filter(note => note.source is :coughing and hall.who_hears(66, note.loudness).is_empty())
  expect covers.map(note => note.movement) == [:adagio, :adagio, :nocturne, :nocturne]
}
