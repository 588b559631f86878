# Notes

## Open questions
- SPEC.md's "beyond a certain point it cannot be stopped" could mean a moment or a size. The game has
  both, and shows both ahead of time. The *point of no return* is a moment shortly before the
  sneeze, and there's also a size limit that no postponement may pass.

## Rules that must always hold
1. A neighbor turns around exactly when my sneeze, at their seat, is louder than the music on that
   tick. A tie is hidden.
2. Each pinch and each breath adds its exact, advertised amount to the sneeze that comes out, and
   nothing else changes its size.
3. I always see the point of no return before it arrives. No key of mine can bring it on at once.
4. Past the point of no return, nothing moves the sneeze.
5. The sneeze lands where the skyline said it would, and every sneeze is on the final chart, once.
6. Every tickle can be hidden by somebody who plays well.
