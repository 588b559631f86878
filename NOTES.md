# Notes

## Open questions
- SPEC.md's "beyond a certain point it cannot be stopped" could mean a moment or a size. The game has
  both, and shows both ahead of time. The *point of no return* is a moment shortly before the
  sneeze, and there's also a size limit that no postponement may pass. So above a size of 90 nothing
  can put the sneeze off, while the screen still counts down to the point of no return. The gauge
  turns red, P and B go dim, and a glance still works. Should that count as the point of no return?
- Should the `┊` line be drawn in front of the music? It's behind, so the tallest peaks cover all of
  it. In front, it would cover music that two glances can reach. Either way, the `┃` under the
  skyline and the countdown are always in view.
- Should the game pause when the player can't be watching? After Ctrl-Z, it goes on as soon as it's
  brought back. If the terminal stops showing output, as on a frozen remote connection, the concert
  goes on unseen. To notice that, the game would have to keep asking the terminal for a reply.

## Rules that must always hold
1. A neighbor turns around exactly when my sneeze, at their seat, is louder than the music on that
   tick. A tie is hidden.
2. Each pinch and each breath adds its exact, advertised amount to the sneeze that comes out, and
   nothing else changes its size.
3. I always see the point of no return before it arrives. No key of mine can bring it on at once.
4. Past the point of no return, nothing moves the sneeze.
5. The sneeze lands where the skyline said it would, and every sneeze is on the final chart, once.
6. Every tickle can be hidden by somebody who plays well.
7. Music breaks the dashed line exactly where it would hide a sneeze of my size.

## Other rules
- A tick is 0.2 s. The point of no return is 4 ticks before the sneeze, and moves with it.
- A glance is refused if it would leave that point less than 2 ticks away.
- A sneeze lasts one tick, and loses 6 for each row and each seat that it crosses. The music is
  equally loud at every seat.
- A tickle starts at a size of 40 to 50, and 10 to 20 ticks after the last sneeze. None starts in
  the applause.
- There are three movements. Each has narrower peaks and shorter fuses than the one before.
- The coughing between movements can hide a sneeze, and so can the applause, which goes on until the
  last sneeze is out.
- Music that's too soft for the sneeze stops under the dashed line's row, so it may be drawn up to 7
  softer than it is. All other music is drawn at its exact height.
- A move does nothing while the nose is calm or the game is paused. A window that's too small pauses it.
- If the program stalls or is suspended, the music waits, and doesn't catch up.
- Enter on the chart starts the concert with the next number. Leaving early shows no chart, and
  nothing is saved.
