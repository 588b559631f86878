# Notes

## Rules that must always hold
1. A neighbor turns around exactly when my sneeze, at their seat, is louder than the music on that
   tick. A tie is hidden.
2. Each pinch and each breath adds its exact, advertised amount to the sneeze that comes out, and
   nothing else changes its size.
3. I always see the point of no return before it arrives. No key of mine can bring it on at once.
   After a skip or a glance that hurries it, I have at least 0.4 s before it comes.
4. Past the point of no return, nothing moves the sneeze.
5. The sneeze lands where the skyline said it would, and every sneeze is on the final chart, once.
6. Every tickle can be hidden by somebody who plays well.
7. Music breaks the dashed line exactly where it would hide a sneeze of my size.
8. Outside practice, I'm shown out exactly when somebody's patience reaches 0, and the screen warned
   me throughout, from that sneeze's point of no return at the latest.
9. Each sneeze costs and earns exactly what the screen forecast, once.
10. When I leave, every score that counted is saved, matched or beaten, or else I'm told the highest
    that was lost. My saved best never goes down.
11. With the same moves on the same ticks, an evening ends with the same chart and score, however
    much of it I skipped.
12. P, B, G and F are each lit exactly when pressing them would work.

## Other rules
- A tick is 0.2 s. The point of no return is 4 ticks before the sneeze, and moves with it. It's a
  moment, and not a size.
- A glance is refused if it would leave that point less than 2 ticks away.
- F lets 10 ticks pass at once, just as if I had sat through them. It stops early on the tick that
  a tickle starts, at the chart, or 2 ticks before the point of no return, which is the notice that
  a glance leaves. For those 2 ticks it's dim and does nothing, and from the point on it works again.
- P, B, G and F work only while the concert is playing, so all four are dim in a pause.
- When a skip or a glance leaves the point of no return 2 ticks away, the next tick comes a whole
  0.2 s after the key. Every other move or skip, and any that's refused, leaves the beat alone.
- A sneeze lasts one tick, and loses 6 for each row and each seat that it crosses. The music is
  equally loud at every seat.
- A tickle starts at a size of 40 to 50, and 10 to 20 ticks after the last sneeze. None starts in
  the applause.
- There are three movements. Each has narrower peaks and shorter fuses than the one before.
- The coughing between movements can hide a sneeze, and so can the applause, which goes on until the
  last sneeze is out.
- Music that's too soft for the sneeze stops under the dashed line's row, so it may be drawn up to 7
  softer than it is. All other music is drawn at its exact height.
- The `┊` is behind the music. The `▲` is in front of the `┃` and the `»`, and gives way only to a
  sneeze's mark, on the tick that it lands.
- The applause keeps its name at the left edge once its start has scrolled by.
- A move does nothing while the nose is calm. A window that's too small pauses the game.
- If the program stalls or is suspended, the music waits, and doesn't catch up. The game doesn't
  guess whether anyone is watching.
- Enter on the chart starts the concert with the next number. Leaving early shows no chart, and
  that evening doesn't count.
- The touchy neighbor is the concert's number modulo 7, counting from 0 in the chart's order: Critic,
  Duchess, Student, Colonel, Your date, Bishop, Dentist. If several neighbors run out of patience,
  the first in that order calls the usher.
- After the usher is called, no tickle starts. The hall shows who complained, with their parting
  line, for 10 ticks, and then the chart comes.
- The forecast at a seat is the change that would really happen: never more than the neighbor has
  left, and what they'd get back from a hidden sneeze. No change shows nothing.
- A face gets crosser at two thirds and one third of what that neighbor started with, and at 0.
- In practice, a neighbor at 0 gets patience back like anyone else. R and Enter stay in practice.
- With no best yet, any evening that counts is a new best, even with a score of 0.
- Every chart reads the best score afresh, even in practice or after the usher. "A new best!" is
  only for that chart's own evening, once it's saved. A replay that ties a waiting score isn't one.
- An evening that counts may find the file busy or unwritable even if it doesn't beat the best. Its
  chart says so, but its score doesn't wait.
- SIGTERM gets a last try at a waiting score too. During that try, which waits up to 2 s for another
  window, Ctrl-C, a hangup and SIGTERM are ignored.
- "Scores can't be saved" has one reason: no home folder is set, or the file can't be read (also a
  folder or a pipe), isn't understood (also empty, or over 4,096 bytes), is busy (another window held
  it for 2 s) or can't be written (any other failed save, as in a home folder that doesn't exist).
  On the chart, the warning takes the place of the legend's row for the music.
- On the chart, a neighbor's bar has a block for each turn, and is scaled down past 13 sneezes.
