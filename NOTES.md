# Notes

## Open questions
- **Do tow buffers count between neighbors?** The spec only says that they count on one stand. An
  aircraft under tow passes its neighbor's wing too, so they count for both. That's the safer
  reading, and it may place fewer flights than the other.
- **Whose are the tow buffers?** The spec doesn't say. Each stand has its own, one for towing on
  and one for towing off, and they're the same for every aircraft.

## Rules that must always hold
1. No aircraft gets a stand that's too small for its wings.
2. Two aircraft never hold one stand at the same time, tow buffers included.
3. Incompatible aircraft are never neighbors, even for a minute after a delay.
4. A flight is only left out if every stand is ruled out, and its explanation names the actual
   flights or limits that rule out each one.
5. A plan is only called "proven best" if there's no better one.
6. A repair never forgets a delay, and never moves a flight just to get it a stand that it prefers.
