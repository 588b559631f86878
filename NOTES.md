# Notes

## Rules that must always hold
1. A neighbor turns around exactly when my sneeze, at their seat, is louder than the music on that
   tick. A tie is hidden.
2. Each pinch and each breath adds its exact, advertised amount to the sneeze that comes out, and
   nothing else changes its size.
3. I always see the point of no return before it arrives. A skip or a glance that hurries it leaves
   me at least 0.4 s by the clock, however late in a tick I press the key.
4. Past the point of no return, nothing moves the sneeze.
5. The sneeze lands where the skyline said it would, and every sneeze is on the final chart, once.
6. Every tickle can be hidden by somebody who plays well.
7. Music breaks the dashed line exactly where it would hide a sneeze of my size.
8. Outside practice, I'm shown out exactly when somebody's patience reaches 0, and the screen warned
   me throughout, from that sneeze's point of no return at the latest.
9. Each sneeze costs and earns exactly what the screen forecast, once.
10. When I leave, every score that counted is saved, matched or beaten, or else I'm told the highest
    that was lost. My saved best never goes down.
11. With the same moves on the same ticks, an evening ends with the same chart and score, however
    much of it I skipped.
12. P, B, G and F are each lit exactly when pressing them would work. None works in a pause, and no
    move does while the nose is calm.

## Other rules
- A window that's too small pauses the game, and no key but Q works in it.
- If the program stalls or is suspended, the music waits, and doesn't catch up.
- Music that's too soft for the sneeze stops under the dashed line's row, so it may be drawn up to 7
  softer than it is. All other music is drawn at its exact height.
- The `┊` is behind the music. The `▲` is in front of the `┃` and the `»`, and gives way only to a
  sneeze's mark, on the tick that it lands.
- The applause keeps its name at the left edge once its start has scrolled by.
- The touchy neighbor is the concert's number modulo 7, counting from 0 in the chart's order: Critic,
  Duchess, Student, Colonel, Your date, Bishop, Dentist.
- The forecast at a seat is the change that would really happen: never more than the neighbor has
  left, and what they'd get back from a hidden sneeze. No change shows nothing.
- A face gets crosser at two thirds and one third of what that neighbor started with, and at 0.
- While the usher is on his way, the hall shows who complained, with their parting line.
- In practice, a neighbor at 0 gets patience back like anyone else. R and Enter stay in practice.
- The next concert is the one with the next number. Leaving early shows no chart.
- On the chart, a neighbor's bar has a block for each turn, and is scaled down past 13 sneezes.
- With no best yet, even a score of 0 is a new best.
- Every chart reads the best score afresh, even in practice or after the usher. "A new best!" is
  only for that chart's own evening, once it's saved. A replay that ties a waiting score isn't one.
- If the best score's file is a symbolic link, the score is saved where it points, and the link stays.
- An evening that counts may find the file busy or unwritable even if it doesn't beat the best. Its
  chart says so, but its score doesn't wait.
- SIGTERM gets a last try at a waiting score too. During that try, which waits up to 2 s for another
  window, Ctrl-C, a hangup and SIGTERM are ignored. A lost score doesn't change the exit code.
- "Scores can't be saved" has one reason: no home folder is set, or the file can't be read (also a
  folder or a pipe), isn't understood (also empty, or over 4,096 bytes), is busy (another window held
  it for 2 s) or can't be written (any other failed save, as in a home folder that doesn't exist).
  On the chart, the warning takes the place of the legend's row for the music.
