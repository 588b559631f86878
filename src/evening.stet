// The concert as it goes by, tick by tick, and the record of its sneezes.
import random { Rng }
import ./hall { Loudness, Neighbor }
import ./patience { Patience }
import ./music { Music, Note }
import ./sneeze { Move, Refusal, Sneeze }

// The nose is calm for this long at the start, and for at least this long after each sneeze.
const shortest_calm = 10
const longest_calm = 20

// The evening goes on this far into the applause, and at least this long after the last sneeze.
const curtain_ticks = 10

// A sneeze that's hidden by cymbals scores this many times its size.
const cymbals_bonus = 2

// A sneeze that has come out, and who turned around.
pub data Landing { tick: Size, size: Loudness, note: Note, turned: List<Neighbor> }

// The spec's rule, from nothing but the sneeze's size and its tick.
pub spec fn hears(neighbor: Neighbor, landing: Landing, music: Music) -> Bool {
  neighbor.loudness_of(landing.size) > music.note_at(landing.tick).loudness
}

// And what a sneeze scores, from the same two things.
spec fn earned(landing: Landing, music: Music) -> Int {
  if Neighbor.all.any(neighbor => hears(neighbor, landing, music)) { return 0 }
  if music.note_at(landing.tick).source is :cymbals { 2 * landing.size } else { landing.size }
}

pub fn Landing.points(self) -> Size {
  claim result == match (@turned.is_empty(), @note.source) {
    (true, :cymbals) => 2 * @size
    (true, _) => @size
    (false, _) => 0
  }

  if not @turned.is_empty() { return 0 }
  if @note.source is :cymbals { @size * cymbals_bonus } else { @size }
}

pub type Evening {
  pub readonly music: Music,
  pub readonly is_practice: Bool,
  pub readonly now: Size = 0,
  pub readonly building: Sneeze? = none,
  pub readonly landings: List<Landing> = [],
  pub readonly patience: Patience,
  calm_left: Size = shortest_calm,
  rng: Rng,
}
  // A sneeze is still to come for as long as it's building.
  claim if @building is some(coming) { coming.due_in > 0 }

  // Each sneeze was judged by the music on its own tick.
  claim every landing in @landings {
    landing.tick <= @now
      and landing.note == @music.note_at(landing.tick)
      and landing.turned == hall.who_hears(landing.size, landing.note.loudness)
  }

  // No sneeze is recorded twice, or out of order.
  claim every index in 1..@landings.size { @landings[index - 1].tick < @landings[index].tick }

  // While there's music, the next tickle is due 10 to 20 ticks after the last sneeze.
  // Once the usher has been called there are no more, and whoever called him heard the last one.
  claim if who_complains(@patience, @is_practice) is some(neighbor) {
    @building is none and @landings.last() is some(last) and last.turned.has(neighbor)
  } else if @building is none and @now < @music.notes.size {
    @calm_left > 0 and 10 <= @now + @calm_left - last_sneeze(@landings) <= 20
  }

  // Nobody can hold up the end for long, since no move buys over 5 ticks for each 4 of size.
  // The 91 is for the longest fuse, lit on the last note, and then 70 ticks for 56 of size.
  claim last_sneeze(@landings) <= @music.notes.size + 91
  claim if @building is some(coming) {
    4 * (@now + coming.due_in) + 5 * (96 - coming.size) <= 4 * (@music.notes.size + 91)
  }

// The tick of the latest sneeze, or the start of the concert if there hasn't been one.
fn last_sneeze(landings: [Landing]) -> Size {
  claim result == if landings.is_empty() { 0 } else { landings[landings.size - 1].tick }

  landings.last()?.tick else 0
}

fn who_complains(patience: Patience, is_practice: Bool) -> Neighbor? {
  if is_practice { none } else { patience.first_to_run_out() }
}

pub fn Evening.new(seed: Int, is_practice: Bool = false) -> Evening {
  claim result.now == 0 and result.building is none and result.landings.is_empty()
  claim result.patience == Patience.new(seed) and result.is_practice == is_practice

  var rng = random.new(seed)
  composed = music.compose(edit rng)
  Evening { music: composed, is_practice, patience: Patience.new(seed), rng }
}

// What will happen if the player does nothing more.
pub fn Evening.forecast(self) -> Landing? {
  claim (result is none) == (@building is none)
  claim if @building is some(coming) and result is some(landing) {
    landing.tick == @now + coming.due_in and landing.size == coming.size
  }

  claim if result is some(landing) {
    landing.note == @music.note_at(landing.tick) and every neighbor: Neighbor {
      landing.turned.has(neighbor) == hears(neighbor, landing, @music)
    }
  }

  coming = try @building
  tick = @now + coming.due_in
  note = @music.note_at(tick)
  Landing { tick, size: coming.size, note, turned: hall.who_hears(coming.size, note.loudness) }
}

// What the neighbors will have left if the player does nothing more about this sneeze.
pub fn Evening.patience_ahead(self) -> Patience {
  claim result
    == if @forecast() is some(landing) {
      @patience.after(landing.size, @music.note_at(landing.tick).loudness)
    } else {
      @patience
    }

  landing = @forecast() else return @patience
  @patience.after(landing.size, landing.note.loudness)
}

// Who has called the usher.
pub fn Evening.complainer(self) -> Neighbor? {
  claim result == if @is_practice { none } else { @patience.first_to_run_out() }

  who_complains(@patience, @is_practice)
}

// Who will call the usher if the player does nothing more about this sneeze.
pub fn Evening.threat(self) -> Neighbor? {
  claim result
    == if @is_practice or @building is none { none } else { @patience_ahead().first_to_run_out() }

  if @building is none { none } else { who_complains(@patience_ahead(), @is_practice) }
}

pub fn Evening.score(self) -> Size {
  claim result == @landings.sum(landing => earned(landing, @music))

  @landings.sum(landing => landing.points())
}

pub fn Evening.times_turned(self, neighbor: Neighbor) -> Size {
  claim result == @landings.count(landing => hears(neighbor, landing, @music))

  @landings.count(landing => landing.turned.has(neighbor))
}

// A neighbor counts once for each sneeze that they heard.
pub fn Evening.heads_turned(self) -> Int {
  claim result
    == @landings.sum(landing => Neighbor.all.count(neighbor => hears(neighbor, landing, @music)))

  proof sum_same(
    @landings,
    landing => landing.turned.size,
    landing => Neighbor.all.count(neighbor => hears(neighbor, landing, @music)),
  )
  proof sum_bounds(@landings, landing => landing.turned.size, 0, 7)
  @landings.sum(landing => landing.turned.size)
}

pub fn Evening.sneezes_hidden(self) -> Size {
  claim result == @landings.count(
    landing => Neighbor.all.all(neighbor => not hears(neighbor, landing, @music))
  )

  @landings.count(landing => landing.turned.is_empty())
}

pub fn Evening.hidden_by_cymbals(self) -> Size {
  claim result == @landings.count(
    landing => @music.note_at(landing.tick).source is :cymbals
      and Neighbor.all.all(neighbor => not hears(neighbor, landing, @music))
  )

  @landings.count(landing => landing.turned.is_empty() and landing.note.source is :cymbals)
}

pub fn Evening.is_over(self) -> Bool {
  claim result
    == (@building is none
      and (@now >= @music.notes.size + 10 or @complainer() is not none)
      and @now >= last_sneeze(@landings) + 10)

  // Whatever the player does, the chart comes.
  claim if @now > @music.notes.size + 100 { result }

  // The usher doesn't wait for the applause.
  end = if @complainer() is none { @music.notes.size } else { 0 }
  @building is none and @now - curtain_ticks >= max(end, last_sneeze(@landings))
}

// Makes the move, or else says why not. With no tickle, there's nothing to move or refuse.
pub fn Evening.attempt(edit self, move: Move) -> Refusal? {
  claim @now == old @now and @landings == old @landings and @music == old @music
  claim @patience == old @patience and @is_practice == old @is_practice
  claim (@building is none) == (old @building is none)
  claim if old @building is none { self == old self and result is none }
  claim if old @building is some(before) and @building is some(after) {
    result == before.refusal(move)
      and if result is none {
        after.due_in == before.due_in + move.shift and after.size == before.size + move.growth
      } else {
        after == before
      }
  }

  if edit @building is some(coming) { coming.attempt(move) } else { none }
}

pub fn Evening.advance(edit self) {
  claim @now == old @now + 1 and @music == old @music and @is_practice == old @is_practice

  // The forecast stands until its tick, and then it's recorded, once.
  claim if (old self).forecast() is some(expected) and expected.tick == @now {
    @landings == old @landings + [expected] and @building is none
  } else {
    @landings == old @landings
  }

  // It costs and earns just what was forecast, and nothing else costs or earns anything.
  claim if (old self).forecast() is some(expected) and expected.tick == @now {
    @patience == (old self).patience_ahead() and @score() == (old self).score() + expected.points()
  } else {
    @patience == old @patience and @score() == (old self).score()
  }

  claim if (old self).forecast() is some(expected) and expected.tick != @now {
    @forecast() == expected
  }

  // A new tickle starts well short of its point of no return.
  claim if old @building is none and @building is some(fresh) { fresh.no_return_in() >= 10 }

  // It starts small, after a calm and before the applause, with a fuse that suits the movement.
  claim if old @building is none and @building is some(fresh) {
    40 <= fresh.size <= 50
      and 10 <= @now - last_sneeze(@landings) <= 20
      and @now < @music.notes.size
      and match @music.note_at(@now).movement {
        :adagio => 20 <= fresh.due_in <= 22
        :nocturne => 17 <= fresh.due_in <= 19
        :finale => 14 <= fresh.due_in <= 16
      }
  }

  // The usher can't be called off, and no tickle starts once he's on his way.
  claim if (old self).complainer() is some(neighbor) {
    @complainer() == neighbor and @building is none
  }

  // No sneeze comes too late for the chart.
  claim if (old self).is_over() { @is_over() and @landings == old @landings }

  if @forecast() is some(landing) and landing.tick == @now + 1 {
    @patience = @patience_ahead()
    @landings.push(landing)
    @building = none
    @calm_left = @rng.between(shortest_calm, longest_calm)
  } else if edit @building is some(coming) {
    coming.build()
  } else if @calm_left > 1 {
    @calm_left -= 1
  } else if @now + 1 < @music.notes.size and @complainer() is none {
    shortest = Int(@music.note_at(@now + 1).movement.shortest_fuse)
    size = @rng.between(sneeze.smallest_first_size, sneeze.largest_first_size)
    @building = Sneeze.new(size, @rng.between(shortest, shortest + 2))
  }

  @now += 1
}

// A claim can't call a method that edits, so these are `attempt` and `advance` on a copy.
pub fn Evening.after_move(self, move: Move) -> Evening {
  var after = self
  _ = after.attempt(move)
  after
}

pub fn Evening.after_tick(self) -> Evening {
  var after = self
  after.advance()
  after
}
