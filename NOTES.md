# Notes

## Open questions
- **Does a tight horizontal bend reject a cable?** SPEC.md opens with elevation changes alone, but it
  also says that every fitting a drawn cable passes is wide enough. The stricter line wins, so every
  fitting counts, even a tee that the cable goes straight through. The rejection says which kind of
  turn it was.
- **Which cable gives way when a segment is full?** SPEC.md doesn't say. Cables get room in the order
  of the schedule, and one that doesn't fit is rejected. A later, thinner one may still fit.
- **What is named when no fitting is at fault?** A route with a gap, or a full segment, has no failing
  fitting, so the rejection names the segments instead.

## Rules that must always hold
1. A cable is drawn only if each segment of its route connects to the next.
2. Every fitting that a drawn cable passes has a radius of at least that cable's minimum.
3. The cross-sections of the cables in a segment never add up to more than its rated fill.
4. Every cable appears once in the output, either drawn or rejected.
5. A cable that's rejected for a bend is rejected at the first fitting on its route that's too tight.
6. No cable is rejected without cause.
