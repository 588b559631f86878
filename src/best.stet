// The best score, and the file that keeps it between runs.
import file_details
import io
import json { Json }

// Saving takes another window a moment, so one that holds the file for this long has stalled.
const longest_wait = 2s

// A best takes under 60 bytes. This only stops something huge from being read into memory.
const largest_file = 4096

pub data Best { score: Size, concert: u32 }

Best is Json { is_saved = true }

// What the screen says about the best score.
pub data Standing { best: Best? = none, is_new: Bool = false, is_unsavable: Bool = false }

// There's nothing to say if the best is unknown.
pub fn Standing.summary(self) -> Text? {
  if @best is some(best) { return "Best {best.score} (concert {best.concert})" }
  if @is_unsavable { none } else { "No best score yet" }
}

// There's no file if the player has no home folder.
pub fn look_up(file: Path?) -> Standing {
  claim never uses files except [files.read]
  claim not result.is_new

  path = file else return Standing { is_unsavable: true }
  Standing { best: load(path) } catch _ { Standing { is_unsavable: true } }
}

fn load(path: Path) -> Best? {
  // A plain read would wait forever on a named pipe.
  opened = file_details.open_regular_file(path) catch io.Error { reason: :missing, .. } {
    return none
  }

  json.decode_saved<Best>(opened.read_all(largest_file))
}

// Saves the entry if it beats what the file holds now. Other windows wait their turn meanwhile.
pub fn submit(file: Path?, entry: Best) -> Standing {
  path = file else return Standing { is_unsavable: true }
  var standing = look_up(file)
  if standing.is_unsavable { return standing }
  io.update(path, largest_file, longest_wait, contents => {
    (kept, outcome) = judge(contents, entry)
    standing = outcome
    kept
  }) catch _ {
    return Standing { best: look_up(file).best, is_unsavable: true }
  }

  standing
}

// Returns what the file should hold next, or fails if what it holds isn't understood.
fn judge(contents: [u8]?, entry: Best) -> (List<u8>, Standing) {
  // The saved best never goes down: the file stays as it is, unless it held a lower score.
  claim if succeeds and contents is some(bytes) {
    any json.decode_saved<Best>(source) returned saved {
      source == bytes
        and if entry.score > saved.score {
          result.1.is_new
        } else {
          result.0 == bytes and result.1 == Standing { best: saved }
        }
    }
  }

  claim if contents is none { succeeds and result.1.is_new }

  // A new best is announced only if it's what the file will hold.
  claim if succeeds and result.1.is_new { json.spells(result.0, entry) and result.1.best == entry }

  if contents is some(bytes) {
    saved = json.decode_saved<Best>(bytes)
    if saved.score >= entry.score { return (copy bytes, Standing { best: saved }) }
  }

  (json.encode(entry).into_bytes(), Standing { best: entry, is_new: true })
}
