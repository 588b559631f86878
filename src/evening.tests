import crc
import ./model
import ./player

fn at_first_tickle(seed: Int) -> Evening {
  var evening = Evening.new(seed)
  while evening.building is none { evening.advance() }
  evening
}

test "a sneeze that's left alone lands when its fuse runs out" {
  var evening = at_first_tickle(1)
  coming = evening.building else panic("no tickle")
  expect evening.now == 10
  for _ in 1..coming.due_in { evening.advance() }
  expect evening.landings.is_empty()

  evening.advance()
  expect evening.building is none
  expect evening.landings.map(landing => (landing.tick, landing.size))
    == [(10 + coming.due_in, coming.size)]
}

test "the calms last from 10 to 20 ticks, and the tickles start at sizes from 40 to 50" {
  var calms = Set<Int>(), sizes = Set<Int>()
  for seed in 0..20 {
    var evening = Evening.new(seed, is_practice: true)
    while not evening.is_over() {
      was_calm = evening.building is none
      evening.advance()
      if was_calm and evening.building is some(fresh) and evening.landings.last() is some(last) {
        calms.add(evening.now - last.tick)
        sizes.add(fresh.size)
      }
    }
  }

  expect calms.keys().sorted() == List.filled_by(11, step => 10 + step)
  expect sizes.keys().sorted() == List.filled_by(11, step => 40 + step)
}

test "a move does nothing while the nose is calm" {
  var evening = Evening.new(1)
  expect evening.attempt(each(Move.all)) is none and evening.building is none
}

test "a sneeze that's held past the last note lands in the applause before the evening ends" {
  var evening = Evening.new(1)
  evening.now = evening.music.notes.size - 1
  evening.building = Sneeze.new(40, 22)
  _ = evening.attempt(:pinch)
  while not evening.is_over() { evening.advance() }
  expect evening.landings.map(landing => (landing.note.source, landing.turned.size))
    == [(:applause, 0)]
}

// The model keeps its own account of each sneeze, from the moves that were accepted. The steps are
// repeated until the evening ends, with a tick after each round.
test "every tickle comes out once, on time and at its exact size" (seed: Int, steps: List<Move?>) {
  var evening = Evening.new(seed, is_practice: true), expected = List<(Int, Int)>()
  while not evening.is_over() {
    for step in steps.first_items(12) + [none] {
      if step is some(move) {
        if evening.building is none or evening.attempt(move) is not none { continue }
        (tick, size) = expected.pop() else panic("no tickle")
        expected.push(match move {
          :pinch => (tick + 10, size + 8)
          :breathe => (tick + 3, size + 6)
          :glance => (tick - 2, size)
        })
      } else {
        was_calm = evening.building is none
        evening.advance()
        if was_calm and evening.building is some(fresh) {
          expected.push((evening.now + fresh.due_in, fresh.size))
        }
      }
    }
  }

  expect expected.size >= 4
  expect evening.landings.map(landing => (Int(landing.tick), Int(landing.size))) == expected
}

test "the largest tickle can be hidden, whichever tick it starts on" (seed: Int) {
  music = Evening.new(seed).music
  var hopeless = List<(Int, Int)>()
  for start, note in music.notes {
    shortest = Int(note.movement.shortest_fuse)
    for fuse in shortest..=shortest + 2 {
      if player.plan(music, start, Sneeze.new(50, fuse)) is none { hopeless.push((start, fuse)) }
    }
  }

  expect hopeless == []
}

test "a good player gets through the evening unheard" (seed: Int) {
  evening = player.play_well(seed)
  expect evening.landings.size >= 7 and evening.landings.all(landing => landing.turned.is_empty())
}

test "a player who does nothing is heard more often than not" {
  var heard = 0, total = 0
  for seed in 0..20 {
    var evening = Evening.new(seed, is_practice: true)
    while not evening.is_over() { evening.advance() }
    heard += evening.landings.count(landing => not landing.turned.is_empty())
    total += evening.landings.size
  }

  expect heard * 3 > total * 2
}

test "breathing alone isn't enough for a perfect evening" {
  var perfect = 0
  for seed in 0..40 {
    var evening = Evening.new(seed, is_practice: true)
    while not evening.is_over() {
      if evening.forecast() is some(landing) and not landing.turned.is_empty() {
        _ = evening.attempt(:breathe)
      }

      evening.advance()
    }

    if evening.landings.all(landing => landing.turned.is_empty()) { perfect += 1 }
  }

  expect perfect <= 4
}

fn levels(patience: Patience) -> List<Int> {
  Neighbor.all.map(neighbor => Int(patience.left(neighbor)))
}

// Lets the concert go on until this many sneezes have landed, and gives the last one's size and
// music.
fn Evening.wait_for_sneeze(edit self, count: Int) -> (Int, Int) {
  while @landings.size < count {
    expect not @is_over()
    @advance()
  }

  (@landings[count - 1].size, @landings[count - 1].note.loudness)
}

test "concert 0 wears the neighbors down, until a tie scores and gives a little back" {
  var evening = Evening.new(0)
  expect levels(evening.patience) == [80, 150, 150, 150, 150, 150, 150]
  expect evening.wait_for_sneeze(1) == (44, 22)
  expect levels(evening.patience) == [76, 134, 140, 140, 134, 140, 146]
  _ = evening.wait_for_sneeze(5)
  expect levels(evening.patience) == [33, 52, 79, 79, 52, 79, 103] and evening.score() == 0
  expect evening.wait_for_sneeze(6) == (44, 38)
  expect levels(evening.patience) == [38, 57, 84, 84, 57, 84, 108] and evening.score() == 44
}

test "a sneeze under the cymbals scores double, and nobody gets more than they started with" {
  var evening = at_first_tickle(7)
  _ = evening.attempt(:pinch)
  expect evening.wait_for_sneeze(1).0 == 56 and evening.landings[0].note.source is :cymbals
  expect levels(evening.patience) == [80, 150, 150, 150, 150, 150, 150] and evening.score() == 112
}

test "patience and points agree with the model all evening" (seed: Int, steps: List<Move?>) {
  var evening = Evening.new(seed, is_practice: each(false, true))
  while not evening.is_over() {
    for step in steps.first_items(12) + [none] {
      if step is some(move) { _ = evening.attempt(move) } else { evening.advance() }
      landed = model.landed(evening)
      expect levels(evening.patience) == model.patience_after(seed, landed)
      expect evening.score() == landed.sum(outcome => outcome.points())
    }
  }
}

test "in concert 0, the duchess calls the usher, who comes ten ticks later" {
  var evening = Evening.new(0)
  _ = evening.wait_for_sneeze(9)
  expect evening.now == 297 and levels(evening.patience) == [14, 0, 42, 42, 0, 42, 84]
  while not evening.is_over() {
    expect evening.complainer() == :duchess and evening.building is none
    evening.advance()
  }

  expect (evening.now, evening.landings.size, evening.score()) == (307, 9, 44)
}

test "in concert 8, the touchy duchess holds on with 3, and only practice goes on after that" {
  is_practice = each(false, true)
  var evening = Evening.new(8, is_practice)
  _ = evening.wait_for_sneeze(6)
  expect evening.patience.left(:duchess) == 3 and evening.complainer() is none
  expect evening.wait_for_sneeze(7) == (49, 12) and evening.patience.left(:duchess) == 0
  expect evening.complainer() == if is_practice { none } else { some(Neighbor.duchess) }
  while not evening.is_over() { evening.advance() }
  expect evening.landings.size == if is_practice { 17 } else { 7 }
}

test "an evening is the same as its practice, until somebody runs out of patience" (
  seed: Int,
  steps: List<Move?>,
) {
  var real = Evening.new(seed), practice = Evening.new(seed, is_practice: true)
  while not practice.is_over() and not levels(practice.patience).has(0) {
    expect not real.is_over() and real.complainer() is none
    if steps.get(real.now % 12) is some(some(move)) {
      expect real.attempt(move) == practice.attempt(move)
    }

    real.advance()
    practice.advance()
    expect real.building == practice.building and real.landings == practice.landings
  }

  first_at_zero = levels(practice.patience).find(0)
  expect real.complainer() == first_at_zero.map(index => Neighbor.all[index])
  if first_at_zero is not none {
    for _ in 0..10 {
      expect not real.is_over()
      real.advance()
      expect real.building is none
    }
  }

  expect real.is_over() and real.landings == practice.landings
}

// The checksum covers each note, and each sneeze of a player who does nothing.
fn checksum_of(concert: Int) -> u32 {
  var evening = Evening.new(concert, is_practice: true)
  while not evening.is_over() { evening.advance() }
  crc.crc32(0, "{evening.music.notes} {evening.landings}")
}

// People pass concert numbers around, so only change these if the concerts are meant to change.
test checksum_of {
  0          => 1633268804
  7          => 191777309
  4294967295 => 855223382
}
