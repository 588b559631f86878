// Who sits where, and who hears a sneeze.

pub const max_loudness = 96

// Music and sneezes are measured on the same scale.
pub type Loudness = Int where 0 <= it <= max_loudness

pub const your_row = 3
pub const your_seat = 3

// A sneeze loses this much for each row and each seat that it crosses.
const fade_per_step = 6

pub table Neighbor | title: Str  | row: u8 | seat: u8 {
  critic           | "Critic"    | 2       | 1
  duchess          | "Duchess"   | 2       | 3
  student          | "Student"   | 2       | 4
  colonel          | "Colonel"   | 3       | 1
  date             | "Your date" | 3       | 4
  bishop           | "Bishop"    | 4       | 2
  dentist          | "Dentist"   | 4       | 5
}

// How loud a sneeze of this size is at a neighbor's seat. It's below 0 if it dies out on the way.
pub fn Neighbor.loudness_of(self, size: Loudness) -> Int {
  // The fades are written out, since the claims about who hears a sneeze all call this.
  claim result
    == size - match self {
      :duchess | :date => 6
      :student | :colonel | :bishop => 12
      :critic | :dentist => 18
    }

  steps = (Int(@row) - your_row).abs() + (Int(@seat) - your_seat).abs()
  size - fade_per_step * steps
}

// The music has to be at least this loud to hide a sneeze of this size from everyone.
pub fn cover_needed(size: Loudness) -> Int {
  claim every neighbor: Neighbor { neighbor.loudness_of(size) <= result }
  claim Neighbor.date.loudness_of(size) == result

  size - fade_per_step
}

pub fn who_hears(size: Loudness, music: Loudness) -> List<Neighbor> {
  claim every neighbor: Neighbor { result.has(neighbor) == (neighbor.loudness_of(size) > music) }

  // Nobody is listed twice, so the list's size is a count of heads.
  claim every neighbor: Neighbor { result.count_of(neighbor) <= 1 }
  claim result.size == Neighbor.all.count(neighbor => neighbor.loudness_of(size) > music)

  // Nobody turns around at a sneeze that the music covers, and somebody does at any other.
  claim result.is_empty() == (music >= cover_needed(size))

  Neighbor.all.filter(neighbor => neighbor.loudness_of(size) > music)
}
