// The best score, and the file that keeps it between runs.
import file_details
import io
import json { Json }

// Saving takes another window a moment, so one that holds the file for this long has stalled.
const longest_wait = 2s

// A best takes under 60 bytes. This only stops something huge from being read into memory.
const largest_file = 4096

pub data Best { score: Size, concert: u32 }

Best is Json { is_saved = true }

// A tie doesn't beat a score, and anything beats none.
pub fn Best.beats(self, other: Best?) -> Bool {
  claim result == not (other is some(rival) and rival.score >= @score)

  rival = other else return true
  @score > rival.score
}

// Why scores can't be saved.
pub table Trouble | reason: LogLine {
  no_home         | "no home folder is set"
  unreadable      | "~/.hold-that-sneeze can't be read"
  not_understood  | "~/.hold-that-sneeze isn't understood"
  busy            | "~/.hold-that-sneeze is busy"
  unwritable      | "~/.hold-that-sneeze can't be written"
}

// What the screen says about the best score.
pub data Standing { best: Best? = none, is_new: Bool = false, trouble: Trouble? = none }

// There's nothing to say if the best is unknown.
pub fn Standing.summary(self) -> Text? {
  if @best is some(best) { return "Best {best.score} (concert {best.concert})" }
  if @trouble is none { "No best score yet" } else { none }
}

pub fn Standing.warning(self) -> Text? {
  trouble = try @trouble
  "Scores can't be saved: {trouble.reason}"
}

// There's no file if the player has no home folder.
pub fn look_up(file: Path?) -> Standing {
  claim never uses files except [files.read]
  claim not result.is_new

  path = file else return Standing { trouble: :no_home }
  Standing { best: load(path) } catch e {
    match e {
      json.Error(_) | io.Error { reason: :too_large, .. } => Standing { trouble: :not_understood }
      io.Error(_) => Standing { trouble: :unreadable }
    }
  }
}

fn load(path: Path) -> Best? {
  // A plain read would wait forever on a named pipe.
  opened = file_details.open_regular_file(path) catch io.Error { reason: :missing, .. } {
    return none
  }

  json.decode_saved<Best>(opened.read_all(largest_file))
}

// Saves the entry if it beats what the file holds now. Other windows wait their turn meanwhile.
pub fn submit(file: Path?, entry: Best) -> Standing {
  // The entry is saved, matched or beaten, or else there's a reason why not.
  claim result.trouble is not none or not entry.beats(result.best)

  path = file else return Standing { trouble: :no_home }
  var standing = look_up(file), had_turn = false
  if standing.trouble is not none { return standing }
  io.update(path, largest_file, longest_wait, contents => {
    had_turn = true
    (kept, outcome) = judge(contents, entry)
    standing = outcome
    kept
  }) catch e {
    // The system can call a file busy too, but only another window keeps this one from its turn.
    is_busy = not had_turn and e is io.Error { reason: :busy, .. }
    standing = look_up(file)
    if standing.trouble is none {
      standing.trouble = if is_busy { :busy } else { :unwritable }
    }
  }

  standing
}

// Returns what the file should hold next, or fails if what it holds isn't understood.
fn judge(contents: [u8]?, entry: Best) -> (List<u8>, Standing) {
  // The saved best never goes down: the file stays as it is, unless it held a lower score.
  claim if succeeds and contents is some(bytes) {
    any json.decode_saved<Best>(source) returned saved {
      source == bytes
        and if entry.score > saved.score {
          result.1.is_new
        } else {
          result.0 == bytes and result.1 == Standing { best: saved }
        }
    }
  }

  claim if contents is none { succeeds and result.1.is_new }

  // A new best is announced only if it's what the file will hold.
  claim if succeeds and result.1.is_new { json.spells(result.0, entry) and result.1.best == entry }

  if contents is some(bytes) {
    saved = json.decode_saved<Best>(bytes)
    if not entry.beats(saved) { return (copy bytes, Standing { best: saved }) }
  }

  (json.encode(entry).into_bytes(), Standing { best: entry, is_new: true })
}
