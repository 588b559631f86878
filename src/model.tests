// What the screen should say about a sneeze, worked out from its size and its tick alone.
import extra/tui { Color, Style }
import ./hall { Neighbor }
import ./evening { Evening }
import ./music { Music, Source }
import ./screen

const fades: [(Neighbor, Int); 7] = [
  (:critic, 18),
  (:duchess, 6),
  (:student, 12),
  (:colonel, 12),
  (:date, 6),
  (:bishop, 12),
  (:dentist, 18),
]

pub data Outcome {
  tick: Int,
  size: Int,
  at_next_seat: Int,
  music: Int,
  source: Source,
  turned: List<Neighbor>,
}

pub fn sound_at(music: Music, tick: Int) -> (Source, Int) {
  if tick < 0 { return (:strings, 0) }
  note = music.notes.get(tick) else return (:applause, 90)
  (note.source, note.loudness)
}

pub fn Outcome.new(music: Music, tick: Int, size: Int) -> Outcome {
  (source, loudness) = sound_at(music, tick)
  turned = fades.filter(((_, fade)) => size - fade > loudness).map(((neighbor, _)) => neighbor)
  Outcome { tick, size, at_next_seat: size - 6, music: loudness, source, turned }
}

// The sneeze that's building, if it's left alone.
pub fn coming(tonight: Evening) -> Outcome? {
  building = try tonight.building
  Outcome.new(tonight.music, tonight.now + building.due_in, building.size)
}

pub fn landed(tonight: Evening) -> List<Outcome> {
  tonight.landings.map(landing => Outcome.new(tonight.music, landing.tick, landing.size))
}

// Everyone's patience at the start of a concert, in the chart's order.
pub fn patience_at_start(concert: Int) -> List<Int> {
  List.filled_by(7, index => if index == concert.floor_mod(7) { 80 } else { 150 })
}

pub fn patience_after(concert: Int, sneezes: [Outcome]) -> List<Int> {
  start = patience_at_start(concert)
  var left = copy start
  for outcome in sneezes {
    for index, (neighbor, fade) in fades {
      if outcome.turned.has(neighbor) {
        left[index] = max(left[index] - (outcome.size - fade - outcome.music), 0)
      } else if outcome.turned.is_empty() {
        left[index] = min(left[index] + 5, start[index])
      }
    }
  }

  left
}

// What everyone would have left if the sneeze that's building were left alone.
pub fn patience_ahead(concert: Int, tonight: Evening) -> List<Int> {
  var sneezes = landed(tonight)
  if coming(tonight) is some(outcome) { sneezes.push(outcome) }
  patience_after(concert, sneezes)
}

pub fn Outcome.points(self) -> Int {
  if not @turned.is_empty() { 0 } else if @source is :cymbals { @size + @size } else { @size }
}

pub table color(source: Source) -> Color {
  :strings  => :blue
  :horns    => :numbered(208)
  :timpani  => :cyan
  :cymbals  => :yellow
  :coughing => :numbered(245)
  :applause => :numbered(183)
}

pub fn tenths(ticks: Int) -> Text { "{ticks / 5}.{ticks % 5 * 2}s" }

pub fn Outcome.style(self) -> Style {
  if @turned.is_empty() { screen.green } else { screen.red }
}

pub fn Outcome.mark(self) -> Char {
  if not @turned.is_empty() { '✗' } else if @source is :cymbals { '★' } else { '✓' }
}
