# Notes

## Open questions
- Should one line that looks like a cable be enough to refuse a schedule, if it's inside a quoted cell or
  part of the header? The ticket refuses two in a row, but also says that rule 20 must hold. Two would miss a
  cable that's swallowed by the header, or by a row such as `W2,"Pump, east",A,10,240,"`. So for now one is
  enough there. README.md gives the case of rule 20 that's still missed, since it can't be told from a real
  cell of two lines.

## Rules that must always hold
1. A cable is drawn only if each segment of its route connects to the next.
2. Every fitting that a drawn cable passes has a radius of at least that cable's minimum.
3. The cross-sections of the cables in a segment never add up to more than its rated fill.
4. Every cable appears once in the output, either drawn or rejected.
5. A cable that's rejected for a bend is rejected at the first fitting on its route that it can't pass.
6. No cable is rejected without cause.
7. Every segment's id and cable count can be read on the drawing, with nothing over it. No tag overlaps
   another, runs off the sheet, or touches the heading or the table.
8. No tag hides the place that a tag points to, or a red ring.
9. A rejection gives the true reason, and a tag points to the segment or fitting that it names.
10. No drawn cable crosses the crotch of a wye, and the picture shows no tray there.
11. A cable is rejected for a crotch only if it really crosses one, and nothing earlier on its route stops it.
12. A tag's id and count can be told apart and read, in any script.
13. A route that's found for a `*` matches what was asked, and keeps every rule that a typed one must.
14. No shorter match would have taken that cable in its turn. It's rejected only if no match would take
    it, or if the shortest with room for one pass overfills a segment by passing it again.
15. An open route never changes the verdict on a cable without a `*`, whatever their priorities.
16. Given back as the schedule, with the same trays, a pull list has every cable drawn, and the same
    figures on every tag.
17. No priority gets a cable past a fitting that's too tight, or into a segment that has no room for it.
18. The report, the table and the pull list keep the schedule's order, whatever the priorities.
19. A schedule with the same priority on every row gets the same report, drawing and pull list as one with none.
20. A row that looks like a cable is never swallowed by another.
21. Cables are painted, singly or bundled, wherever drawn cables run, and nowhere else.
22. No row that's added under a pull list changes the verdict on one of its cables.

## Other rules
- Every fitting that a cable passes counts, even a horizontal bend or a tee that it goes straight
  through. The rejection says which kind of turn it was, and rounds its angle to 0.1°. A corner
  that would round to 0.1° is "just over 0.1°".
- Cables take turns in order of priority, lowest number first, and blanks last. Of equal priority, those
  without a `*` go first, and then open ones, each in the order of the schedule. One that doesn't fit is
  rejected, and a later, thinner one may still fit.
- What a segment "would hold" counts the cable and those that got room before it, but no open cable counts
  against a typed one. If the route that an open cable would get in its turn leaves no room for a typed
  cable that's drawn later, all the typed ones get room before it, and it's routed again.
- A priority is blank, or 1 to 99 in the digits 0 to 9. It may have leading zeros, so `07` is 7.
- A column's name needn't have `priority` as a word by itself to be warned of, so `CablePriority` is. That
  warning comes after those about the trays.
- Inside a longer route, the `*` of `A * A` may stand for a loop: the two ids are one pass through A where
  that's shortest, and two where only a loop leads on.
- Only a `*` that's a word by itself opens a route, so `A*B` is an id. A fitting or a cable may be named `*`.
- Ids with no `*` between them have to connect, or no run of trays matches.
- The table gives a found route as it does a typed one, without its length.
- A route with a gap, or a full segment, has no failing fitting, so the rejection names the segments.
- A riser, or any other segment, that's over 1 mm too short for its fittings gets a warning, on standard
  error and on the drawing. It changes no verdict, and not the exit code.
- A fitting has a curve between each two of its segments, except across a crotch, which never counts
  toward that warning.
- If one fitting is both crossed at its crotch and too tight, the crotch is named. Doubling back, and a
  corner with no fitting, are never called a crotch. A crotch that would round to 100° is "just over 100°".
- Two ends meet only if their coordinates are exactly equal. They count as a straight line if they
  turn by 0.1° or less, and any sharper turn needs a fitting. A turn within 0.1° of 180° doubles back,
  and no fitting allows it.
- A cable runs the whole length of each segment, so it can't leave by the end that it came in by.
- A cable passes only the fittings between two segments of its route. It doesn't pass one at either
  end of the route, or one that joins other segments partway along its own.
- A rejection names the first fault along the route, whether that's a gap, a crotch or a tight fitting.
  Fill is only checked once the whole route is clear, and the first segment on it that's too full is
  named. A rejected cable takes no room.
- An empty route or an unknown segment id rejects that cable alone.
- A route may loop through a segment again, and then counts again in its fill, its cable count and a bundle's 50.
- A cross-section is that of a circle, rounded up to 0.001 mm². A tag's percentage is rounded up too.
- The tray file is refused if it has no segments, an id is used twice, a segment has no length or is
  named `*`, two fittings share a point, or a fitting isn't where two or more segments end. The schedule
  is refused if an id is used twice, or one of its five columns is. Its blank rows are skipped. Ids are
  case-sensitive, and can't have control characters.
- Any Unicode space counts as a space, such as a no-break one, so a segment's id can't hold one. Ids that
  only look alike are different, as they are if one has a zero-width character.
- Lines end in LF or CR LF. A file with a lone CR between two lines is refused, and so is a tray file
  with any other kind of line break there, such as U+2028.
- A number that needs more than three decimals is refused, and never rounded. So is one in the schedule
  with an exponent. Coordinates are within 10^12 mm of 0, widths and radii are at most 1 km, a diameter
  is at most 1 m, and a fill is at most 10^12 mm².
- For a line to look like a cable, any number will do, even one that would be refused, such as 0 or 1e2.
- An id can't hold a mark that changes the direction of text, and the printed report adds none. On the
  drawing, an id's own parts run in the direction of its first letter.
- The drawing never replaces an input file, and the pull list never replaces an input or the drawing.
- If the pull list can't be written, no report is printed, though the drawing may have been saved.
- The pull list's lines end in LF. Its ids are written as they are, so that they read back the same, even
  one that a spreadsheet would take for a formula. It has none of the schedule's other columns.
- A cable is painted from the straight part of its first segment to that of its last.
- The view is from above and from the south-east. The floor that's drawn is at the lowest tray end.
- A leader points to the middle of its segment's straight part, or of its fitting's curve. If another
  tray is in the way, it moves along or across its own to a point that's in view. If it finds none, it
  stays in the middle.
