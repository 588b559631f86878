# Reviews

## 2027-01-08, after "Skip the waiting" (7629f3e)
**No bug found.**

### For the owner to decide
1. **F doesn't always skip the 10 ticks that the ticket asks for.** In concert 0 with no moves, F on
   tick 20 stops on tick 24, not 30, and a second F there does nothing. So even a sneeze that's
   lined up has a short wait that can't be skipped. This is the open question in NOTES.md: a full
   skip would jump over the point of no return.
2. **The 0.4 s of notice after a skip can be as little as 0.2 s,** since F doesn't restart the beat.
   In concert 0, I pressed F 185 ms into tick 16. The screen said "Point of no return in 0.4s", and
   the point came 215 ms later, which is hardly time to save a sneeze after one F too many. A late
   glance does the same (220 ms). Should the notice be a full 0.4 s?
3. **P, B and G stay lit in a pause,** though they do nothing then. Pause during any fresh tickle, and
   only F dims. The ticket takes those keys to be dim whenever they wouldn't work. Should they be?

### What I tried
I read the code and its claims, and played the built program on a terminal.
- **Skips.** Concert 7 with every sneeze hidden, and concert 8 as practice with no moves, each once
  in real time and once with F throughout. The charts were the same. Also F twice at once, on the
  opening screen, in a pause, in a small window, and through to the usher in concert 0.
- **Leaving the chart at once.** F to the chart with Q, R, Enter or Ctrl-C right behind it still
  saved the best.
- **The best score's file.** Cut short, empty, doubled, too large, with an unknown or repeated field,
  a folder, a pipe, a link (good, dangling or looped), replaced during the concert, and a write that
  fails partway. Also a tie, four windows finishing together, and a home folder that's unset, missing
  or oddly named. The best never went down, and bad files were left alone, with a warning on the chart.
- **Edges.** Concert 4294967295 and the next, a sneeze too large to hold, a chart of 25 sneezes,
  windows from 0 by 0 to 400 by 150, pasted text, keys whose codes contain F or Q, and 12,800
  random keys.
- **Interruptions.** Ctrl-Z, SIGSTOP, SIGTERM, SIGHUP and no terminal. If the terminal stops taking
  output, the concert plays on: after 66 s of that, I'd been shown out of concert 0 and never saw the
  warning. You've already settled that the game needn't guess whether anyone is watching.

Not tried: a power cut, a window that stalls as it saves, and a file whose permissions deny access.
