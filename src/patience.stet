// How much more each neighbor will put up with.
//
// The claims write their amounts out, so that a slip in a constant can't change a rule along with
// the code.
import ./hall { Loudness, Neighbor }

const usual_start = 150
const touchy_start = 80

// Everyone gets this much back for a sneeze that nobody hears.
const relief = 5

pub type Level = Int where 0 <= it <= usual_start

pub type Patience { pub readonly touchy: Neighbor, levels: [Level; 7] }
  claim if @levels.get(Int(@touchy)) is some(level) { level <= 80 }

pub fn Patience.new(concert: Int) -> Patience {
  claim Int(result.touchy) == concert.floor_mod(7)
  claim every neighbor: Neighbor { result.left(neighbor) == result.at_start(neighbor) }

  touchy = Neighbor.all[concert.floor_mod(Neighbor.all.size)]
  var levels: [Level; 7] = [usual_start; 7]
  levels[Int(touchy)] = touchy_start
  Patience { touchy, levels }
}

pub fn Patience.left(self, neighbor: Neighbor) -> Level { @levels[Int(neighbor)] }

pub fn Patience.at_start(self, neighbor: Neighbor) -> Level {
  claim result == if neighbor == @touchy { 80 } else { 150 }

  if neighbor == @touchy { touchy_start } else { usual_start }
}

// The first neighbor in the chart's order who has none left.
pub fn Patience.first_to_run_out(self) -> Neighbor? {
  claim (result is none) == every neighbor: Neighbor { @left(neighbor) > 0 }
  claim if result is some(first) {
    @left(first) == 0 and every other: Neighbor {
      if Int(other) < Int(first) { @left(other) > 0 }
    }
  }

  Neighbor.all.first_where(neighbor => @left(neighbor) == 0)
}

// What's left after a sneeze of this size, against this music.
pub fn Patience.after(self, size: Loudness, music: Loudness) -> Patience {
  claim result.touchy == @touchy
  claim every neighbor: Neighbor {
    result.left(neighbor)
      == if neighbor.loudness_of(size) > music {
        max(@left(neighbor) - (neighbor.loudness_of(size) - music), 0)
      } else if hall.who_hears(size, music).is_empty() {
        min(@left(neighbor) + 5, @at_start(neighbor))
      } else {
        @left(neighbor)
      }
  }

  // Nobody holds a sneeze against the player without having heard it.
  claim every neighbor: Neighbor {
    if result.left(neighbor) < @left(neighbor) { hall.who_hears(size, music).has(neighbor) }
  }

  is_hidden = music >= hall.cover_needed(size)
  var levels = @levels
  for neighbor in Neighbor.all {
    change = if is_hidden { relief } else { min(music - neighbor.loudness_of(size), 0) }
    levels[Int(neighbor)] = (@left(neighbor) + change).clamp(0, @at_start(neighbor))
  }

  Patience { touchy: @touchy, levels }
}
