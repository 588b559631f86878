# Reviews

## 2027-01-08, after "Skip the waiting" (7629f3e)
**No bug found.**

### For the owner to decide
1. **F doesn't always skip the 10 ticks that the ticket asks for.** In concert 0 with no moves, F on
   tick 20 stops on tick 24, not 30, and a second F there does nothing. So even a sneeze that's
   lined up has a short wait that can't be skipped. This is the open question in NOTES.md: a full
   skip would jump over the point of no return.
2. **The 0.4 s of notice after a skip can be as little as 0.2 s,** since F doesn't restart the beat.
   In concert 0, I pressed F 185 ms into tick 16. The screen said "Point of no return in 0.4s", and
   the point came 215 ms later, which is hardly time to save a sneeze after one F too many. A late
   glance does the same (220 ms). Should the notice be a full 0.4 s?
3. **P, B and G stay lit in a pause,** though they do nothing then. Pause during any fresh tickle, and
   only F dims. The ticket takes those keys to be dim whenever they wouldn't work. Should they be?

### What I tried
I read the code and its claims, and played the built program on a terminal.
- **Skips.** Concert 7 with every sneeze hidden, and concert 8 as practice with no moves, each once
  in real time and once with F throughout. The charts were the same. Also F twice at once, on the
  opening screen, in a pause, in a small window, and through to the usher in concert 0.
- **Leaving the chart at once.** F to the chart with Q, R, Enter or Ctrl-C right behind it still
  saved the best.
- **The best score's file.** Cut short, empty, doubled, too large, with an unknown or repeated field,
  a folder, a pipe, a link (good, dangling or looped), replaced during the concert, and a write that
  fails partway. Also a tie, four windows finishing together, and a home folder that's unset, missing
  or oddly named. The best never went down, and bad files were left alone, with a warning on the chart.
- **Edges.** Concert 4294967295 and the next, a sneeze too large to hold, a chart of 25 sneezes,
  windows from 0 by 0 to 400 by 150, pasted text, keys whose codes contain F or Q, and 12,800
  random keys.
- **Interruptions.** Ctrl-Z, SIGSTOP, SIGTERM, SIGHUP and no terminal. If the terminal stops taking
  output, the concert plays on: after 66 s of that, I'd been shown out of concert 0 and never saw the
  warning. You've already settled that the game needn't guess whether anyone is watching.

Not tried: a power cut, a window that stalls as it saves, and a file whose permissions deny access.

## 2027-01-08, a second look at the same code (1f63447)
**No bug found.** The three questions above are still open.

### For the owner to decide
Both are gaps that NOTES.md names, and both can cost a player a best score.
1. **A best score is lost if another window stalls as it saves.** The best was 900. I stopped one
   window partway through saving 1029, and finished with 1141 in another. That chart said "Scores
   can't be saved". The first window then went on and saved 1029, so the higher score was gone, though
   the file was writable again. Should a save that gave up be tried again?
2. **The opening screen doesn't warn that scores can't be saved.** With a read-only file or home
   folder, it shows "Best 900 (concert 3)" as usual. With a file that can't be read or understood, it
   just leaves that line out. I only found out on the chart, after scoring 1029, and the chart names
   neither the file nor the reason. The ticket asked for no more. Should the warning come before play?

### What I tried
All of it was on the built program, on a terminal.
- **The screen against the rules.** A script played 90 evenings by the screen alone, well and badly,
  going on with R and Enter, and worked out patience and points for itself. It agreed with the forecast
  of all 1,064 sneezes, the warnings, the charts and the saved file. That took in 28 ushers, 19 new
  bests, practice, and sizes up to 96.
- **The last tick before the chart.** A pause, a small window, Ctrl-Z, a frozen terminal, thousands
  of Spaces, and Space, F, Enter, R or Q typed during a stall. The best was saved every time.
- **Permissions.** A file that's read-only, unreadable or private, and a home folder that can't be
  written, listed or entered. Also a home folder that's relative or reached through a link, and a file
  with a hard link, a byte-order mark, reordered fields or values of the wrong type.
- **A save that's cut off.** SIGKILL, or a disk error, at each sync and at the rename, and SIGTERM,
  SIGHUP or Ctrl-C during a slow sync. The file always held the old best or the new one. After a kill,
  the next run could save, and cleared away what was left.
- **Terminals and shells.** Dumb, vt100, 16 colors and NO_COLOR. Keypad Enter, both codes for the
  arrows, and stray control keys and bytes. Starting in the background, `bg` and `fg`, resizing while
  suspended, pipes, and odd options. A stall just before the point of no return cost one tick.

Not tried: a real power cut, and a home folder on a network disk.
