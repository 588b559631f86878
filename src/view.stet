// What the screen shows, and what each key does.
import extra/term_ui as ui
import extra/tui { Frame, Key }
import ./app { App }
import ./audience
import ./best { Standing }
import ./chart
import ./evening { Evening }
import ./keeper { Keeper }
import ./nose
import ./paint
import ./skyline
import ./sneeze { Move }
import ./usher

const move_keys: [(Key, Move); 9] = [
  (:char('p'), :pinch),
  (:char('P'), :pinch),
  (:up, :pinch),
  (:char('b'), :breathe),
  (:char('B'), :breathe),
  (:right, :breathe),
  (:char('g'), :glance),
  (:char('G'), :glance),
  (:left, :glance),
]

const introduction = """
  Third row. The slow movement has just begun, and you have a tickle.

  The music to come scrolls past as a skyline. Steer each sneeze under
  something loud, or the neighbors will turn around.

    P or ↑   Pinch your nose        much later, and bigger
    B or →   Breathe slowly         a little later, and bigger
    G or ←   Glance at the lights   a little sooner
    F        Skip two seconds       free, and stops at a new tickle or
                                    just before the point of no return

  Past the point of no return, nothing can stop it.

  A hidden sneeze scores its size, or double under the cymbals. Whoever
  hears one loses patience, and the touchy neighbor starts with less.
  """

// This runs again after every key or timer, so it changes the state only inside a handler.
pub fn show(edit state: App, edit keeper: Keeper) {
  // A fresh keeper would have forgotten the score that's waiting.
  claim never uses Keeper.open

  ui.with_size((columns, rows) => {
    fits = columns >= paint.columns and rows >= paint.rows
    if fits { handle_keys(edit state, edit keeper) }
    handle_tick(edit state, edit keeper, fits)
    if fits {
      ui.canvas((edit frame) => {
        stage = draw(state, keeper.standing)
        frame.put_frame((columns - paint.columns) / 2, (rows - paint.rows) / 2, stage)
      })
    } else {
      ui.text("The hall needs a window of {paint.columns} by {paint.rows}. Enlarge it, or press Q.")
    }
  })

  if ui.is_pressed(:char('q')) or ui.is_pressed(:char('Q')) { ui.quit() }
}

fn handle_keys(edit state: App, edit keeper: Keeper) {
  for (key, move) in move_keys {
    if ui.is_pressed(key) { state.attempt(move) }
  }

  // Without `can_skip`, F on the chart would save its score a second time.
  if (ui.is_pressed(:char('f')) or ui.is_pressed(:char('F'))) and state.can_skip() {
    state.skip()
    if state.phase is :chart { keeper.save_at_chart(state) }
  }

  if ui.is_pressed(:enter) { state.play() }
  if ui.is_pressed(:char('r')) or ui.is_pressed(:char('R')) { state.replay() }
  if ui.is_pressed(:char(' ')) {
    match state.phase {
      :playing => state.pause()
      :opening | :paused => state.play()
      :chart => {}
    }
  }
}

fn handle_tick(edit state: App, edit keeper: Keeper, fits: Bool) {
  // A timer with a new name starts afresh, so each beat has its own.
  if state.phase is :playing and ui.every("beat {state.beat}", app.tick_time) {
    // The concert never goes on where the player can't see it.
    if fits { state.advance() } else { state.pause() }
    if state.phase is :chart { keeper.save_at_chart(state) }
  }
}

fn draw(state: App, standing: Standing) -> Frame {
  var stage = Frame.new((paint.columns, paint.rows))
  match state.phase {
    :opening => draw_opening(edit stage, state, standing)
    :playing | :paused => draw_concert(edit stage, state)
    :chart => draw_chart(edit stage, state, standing)
  }

  stage
}

fn draw_opening(edit stage: Frame, state: App, standing: Standing) {
  paint.centered(edit stage, 0, "H O L D   T H A T   S N E E Z E", paint.strong)
  paint.centered(edit stage, 1, "▁▁▂▁▂▃▄▃▂▁▁▂▁▁█▄▂▁▁▂▁▂▃▂▁▁▃▅▇▇▃▂▁", paint.faint)
  for index, line in introduction.lines() { stage.put(6, 3 + index, line, paint.plain) }
  stakes = if state.evening.is_practice {
    "This is practice: you can't be shown out, and nothing is saved."
  } else {
    "If anyone runs out, the usher shows you out, and your score won't count."
  }

  stage.put(6, 18, stakes, paint.plain)
  if standing.warning() is some(warning) {
    paint.centered(edit stage, 20, warning, paint.danger)
  } else if standing.summary() is some(summary) {
    paint.centered(edit stage, 20, summary, paint.strong)
  }

  paint.centered(edit stage, 22, "Press Enter to take your seat", paint.safe)
  paint.centered(edit stage, 23, "Space pauses, and Q leaves", paint.faint)
}

fn draw_concert(edit stage: Frame, state: App) {
  draw_header(edit stage, state)
  skyline.draw(edit stage, 1, state.evening)
  if state.evening.complainer() is some(neighbor) {
    usher.draw_complaint(edit stage, 15, neighbor)
  } else {
    nose.draw_status(edit stage, 15, state.evening)
  }

  usher.draw_warning(edit stage, 17, state.evening)
  audience.draw(edit stage, 18, state.evening)
  draw_score(edit stage, 21, state.evening)
  nose.draw_keys(edit stage, 23, state)
  if state.phase is :paused {
    paint.centered(edit stage, 22, "Paused. Space resumes, and Q leaves.", paint.strong)
  } else if audience.fresh_landing(state.evening) is some(landing) {
    audience.draw_reaction(edit stage, 22, landing)
  } else {
    nose.draw_comment(edit stage, 22, state)
  }
}

fn draw_score(edit stage: Frame, row: Int, tonight: Evening) {
  stage.put(1, row, "Score {tonight.score()}", paint.strong)
  if tonight.forecast() is some(landing) {
    stage.append("   This sneeze +{landing.points()}", skyline.style_of(landing))
  }

  key = "Patience is by each name. {audience.touchy_mark} touchy"
  stage.put(paint.columns - 1 - key.size, row, key, paint.faint)
}

fn draw_chart(edit stage: Frame, state: App, standing: Standing) {
  chart.draw(edit stage, state.evening, standing)
  keys = "That was concert {state.seed}.   R: replay   Enter: another concert   Q: go home"
  paint.centered(edit stage, 23, keys, paint.faint)
}

fn draw_header(edit stage: Frame, state: App) {
  tonight = state.evening
  stage.put(1, 0, tonight.music.note_at(tonight.now).movement.title, paint.strong)
  ticks_left = max(tonight.music.notes.size - tonight.now, 0)
  stage.append("  {(app.tick_time * ticks_left).seconds()}s to go", paint.faint)

  hidden = tonight.sneezes_hidden()
  heads = tonight.heads_turned()
  tally = "Hidden {hidden} of {tonight.landings.size}   Heads turned {heads}"
  stage.put(paint.columns - 1 - tally.size, 0, tally, paint.plain)
}
