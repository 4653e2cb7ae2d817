# Notes

## Open questions about the spec
- Should the small caller refuse a comment that looks like it holds a point? Rule 14 can't see damage that only makes a comment: a `#` at the start of a point's line, or a comment's newline that becomes some byte other than zero. Such a line is skipped, since a crew may comment a point out on purpose.

## Rules that must always hold
1. The line has no break: position, heading and curvature agree at every join.
2. No curve is tighter than the minimum radius that I gave.
3. Every point belongs to exactly one element.
4. Every support that needs more than its available adjustment is listed, and no other is.
5. Moving a point by its correction puts it on the line, at the distance that's reported for it.
6. I get the curves that were built. A bad point, a shifted pier or track that wanders comes back as a correction, and not as an extra curve.
7. An end point that's too far out, by either of README.md's tests, is always refused, and no other point is blamed as one.
8. An element of the plain fit is marked doubtful exactly when README.md's rule says so. A steered line has the plain fit's list.
9. Steering never lists a support that the plain fit doesn't, and `spared` is exactly the difference.
10. The line never shifts further than I allowed, at a held point or any other.
11. A steered line is unbroken, keeps my limits, and lists exactly the supports that can't reach it.
12. A left-out point never pulls the plain fit. The other points' offsets are those that they'd have if it weren't in the survey, to 0.1 mm.
13. Sound track that keeps my limits gets its true corrections inside README.md's margin, wherever the survey starts or stops. At most 1 stretch in 1,000 may be over 25 mm out.
14. The small caller never drops a point without an error.

## Other rules
- There are three design limits: the minimum radius, a shortest transition, and a shortest arc or straight. Joins are exact, so the caller passes no tolerance.
- Any point may be a support. The plain fit follows the points that aren't left out, and adjustments only decide which supports are listed.
- An element is dropped if that adds no more than `wander` to any point's offset, and several drops can add up. So a bend of up to about twice `wander` may still come back as corrections, and one that's spread over kilometers, up to about four times.
- A fault that's larger than `wander`, and long enough to hold elements within the limits on length, can come back as a curve, since the points can't tell the two apart. Its supports then aren't listed. That's the exception to rule 6, and `doubtful` says where to look.
- The first and last elements have no least length, since the survey may really stop just inside one. So a fault near an end can pass for a curve, and README.md asks for a margin of 100 m.
- An element that the first search misses near an end is only added if the line then stays within a quarter of `wander` of the points there, but for stretches of up to 70 m, and each of its clothoids shifts its curve by `wander` or more. So beside a longer fault, or on rough track, it may stay lost.
- Chainage is zero abreast of the first point, and the line ends abreast of the last, or of the outermost ones if the points there are out of order. Where the limits hold the line far from its points, it may run a little past them: the first and last elements still reach a point, and the last ends within 1 km of one.
- A curve that was built tighter or shorter than the limits is fitted at the limits, and isn't refused. If that moves it by tens of meters, the straights beside it turn too.
- The fit is least squares for offsets up to a quarter of `wander`. A point that's further off pulls no harder. A first or last point of those in the fit that's over 0.1 m off the course of those next to it, when they agree, doesn't pull at all. It's still measured and listed.
- Repeated points, and points that are out of order by less than 10 m, are measured where they lie. In a survey under 30 m long, a smaller step back may be refused. A turn of more than a right angle between chords is refused as `doubles_back`.
- Bad limits, coordinates and adjustments are refused before `lone_end`, and it comes before `doubles_back` and `no_fit`. If several ends are too far out, it names an end of the whole survey before one beside a left-out end, and otherwise the first.
- `no_fit` means that no line within the limits was found abreast of every point. It's also the answer if one element would turn more than about 16 full circles.
- A `wander` under 0.1 mm counts as 0.1 mm, and one over 10,000 km as that, both in the fit and in finding a long run.
- No element is shorter than 1 mm, whatever the limits say. Whether one is doubtful goes by the limits as they were given.
- Straights and arcs are always joined by a clothoid. Two arcs may share one, even if they turn opposite ways.
- The points that aren't left out decide `doubles_back` and `too_few_points`. A left-out point is checked, measured, listed and steered like any other, counts toward a long run, and keeps its index.
- Where a left-out point lies past an end of the others, the line is drawn on to reach it, so that rules 3 and 5 hold. That moves the zero of chainage if it's before the start, even when it's a mistyped point from the middle of the survey.
- An end element is drawn on as it is. But a clothoid gives way to a straight where it runs out of curvature, or to an arc where it gets to the minimum radius, if it's then long enough to be an inner element. If it isn't, it carries on into a reverse curve in the first case, and in the second the survey is refused as `no_fit`, since no line could keep rule 12 and the limits.
- A steered line has the plain fit's kinds of element in the same order, and each arc turns the same way. It spares as many supports as the search can, and then has the least sum of squared shifts, over all the points. If it spares none, it's exactly the plain fit.
- Steering refuses a bad `max_shift` first, then a bad held index, and then whatever the plain fit would. So `bad_hold` comes before a bad radius, length or `wander`.
- A held point may shift by 1 mm or by `max_shift`, whichever is less.
- Steering aims 0.01 mm inside each adjustment and each bound on shift, so that rounding can't break one. So it doesn't try for a support that has under 0.02 mm of room, such as one with no adjustment either way.
- An end of the plain fit that's abreast of a point stays so when the line is steered, to 1 mm.
- A steered clothoid between two arcs still tightens or opens out as it did.
