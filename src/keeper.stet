// What becomes of an evening's score: whether it counts, when it's saved, and how it waits if it
// can't be. The file itself is best.stet's job.
import sockets
import ./app { App }
import ./best { Best, Standing }
import ./hall { Neighbor }

// One of these lasts for the whole sitting, however many concerts are played.
pub type Keeper {
  file: Path?,
  pub readonly standing: Standing,
  waiting: Best? = none,  // the highest score that counts, but couldn't be saved
}
  // A score only waits while it would be the best, and there's a reason why it isn't.
  claim if @waiting is some(kept) { kept.beats(@standing.best) and @standing.trouble is not none }

  // Nothing can lose a score that's waiting.
  claim every method { @accounts_for(old @waiting) }

// The file was seen to hold at least this score, or else one that's as high is waiting.
spec fn Keeper.accounts_for(self, counted: Best?) -> Bool {
  entry = counted else return true
  (@standing.best is some(saved) and saved.score >= entry.score)
    or (@waiting is some(kept) and kept.score >= entry.score)
}

// Reads the best score for the opening screen. There's no file if the player has no home folder.
pub fn Keeper.open(file: Path?) -> Keeper {
  claim never uses files except [files.read]
  claim result.waiting is none and not result.standing.is_new

  Keeper { file, standing: best.look_up(file) }
}

// The evening's score, if it counts toward the best.
fn entry_of(state: App) -> Best? {
  claim (result is not none)
    == (state.evening.is_over()
      and not state.evening.is_practice
      and every neighbor: Neighbor { state.evening.patience.left(neighbor) > 0 })
  claim if result is some(entry) {
    entry.score == state.evening.score() and entry.concert == state.seed
  }

  tonight = state.evening
  if state.phase is not :chart or tonight.is_practice or tonight.complainer() is not none {
    return none
  }

  Best { score: tonight.score(), concert: state.seed }
}

// Saves this evening's score if it counts, or else the one that's waiting if that's as high, and
// finds out what the best is now. Call it once for each chart, or a new best would tie with itself.
pub fn Keeper.save_at_chart(edit self, state: App) {
  claim before best.submit(_, entry) { entry_of(state) == entry or old @waiting == entry }
  claim if entry_of(state) is some(entry) and entry.beats(old @waiting) {
    best.submit(_, entry) called
  }

  // No score that counts is forgotten, and no other waits. On a tie, the earlier one stays.
  claim @accounts_for(entry_of(state))
  claim if @waiting is some(kept) and old @waiting != kept {
    entry_of(state) == kept and kept.beats(old @waiting)
  }

  // Only this evening's own score is announced.
  claim if @standing.is_new {
    entry_of(state) is some(entry)
      and entry.beats(old @waiting)
      and any best.submit(_, sent) returned outcome { sent == entry and outcome.is_new }
  }

  if entry_of(state) is some(entry) and entry.beats(@waiting) {
    @standing = best.submit(@file, entry)
    @waiting = if entry.beats(@standing.best) { entry } else { none }
  } else if @waiting is some(entry) {
    @retry_save(entry)
  } else {
    @standing = best.look_up(@file)
  }
}

// Makes a last try at a score that's waiting, and tells the player if it's lost. Call it once the
// terminal has been put back.
pub fn Keeper.save_before_leaving(edit self) {
  claim before best.submit(_, sent) { old @waiting == sent }
  claim if @waiting is some(kept) { old @waiting == kept }

  entry = @waiting else return

  // The terminal is back to normal, so a second Ctrl-C would cut this short without a word.
  sockets.ignore_signals([:int, :hup, :term], () => {
    @retry_save(entry)
    if @waiting is none { return }
    trouble = @standing.trouble else panic("a score only waits if a save failed")
    score: LogLine = "{entry.score} (concert {entry.concert})"
    Log.line("hold-that-sneeze: your score of {score} wasn't saved: {trouble.reason}")
  })
}

// Tries again to save the score that's waiting, unless the file has one as high by now.
fn Keeper.retry_save(edit self, entry: Best) {
  proved require @waiting == entry
  claim before best.submit(_, sent) { sent == entry }
  claim not @standing.is_new
  claim if @waiting is some(kept) { kept == entry and best.submit called }

  @standing = best.look_up(@file)
  if entry.beats(@standing.best) {
    @standing = Standing { ..best.submit(@file, entry), is_new: false }
  }

  if not entry.beats(@standing.best) { @waiting = none }
}
