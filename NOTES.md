# Notes

## Rules that must always hold
The first five hold of every line, plain or steered.

1. The line has no break: position, heading and curvature agree at every join.
2. The line keeps my limits. No curve is tighter than the minimum radius, and only the first and last elements may be under the limits on length.
3. Every point belongs to exactly one element.
4. Every support that needs more than its available adjustment is listed, and no other is.
5. Moving a point by its correction puts it on the line, at the distance that's reported for it.
6. I get the curves that were built, wherever the survey starts or stops. Of stretches of sound track that keep my limits, at most 1 in 1,000 may be over 25 mm out inside README.md's margin. A bad point, a shifted pier or track that wanders comes back as a correction, and not as an extra curve. The exception is a fault that's larger than `wander` and long enough to hold elements within the limits on length, since the points can't tell that from a curve.
7. An end point that's too far out, by either of README.md's tests, is always refused, and no other point is blamed as one.
8. An element of the plain fit is marked doubtful exactly when README.md's rule says so. A steered line has the plain fit's list.
9. Steering never lists a support that the plain fit doesn't, and `spared` is exactly the difference.
10. The line never shifts further than I allowed, at a held point or any other.
11. A left-out point never pulls the plain fit. The other points' offsets are those that they'd have if it weren't in the survey, to 0.1 mm.
12. The small caller never drops a point without an error. A point in a comment is skipped, and doesn't count as dropped.

## Other rules
### The line
- An element is dropped if that adds no more than `wander` to any point's offset, and several drops can add up. So a bend of up to about twice `wander` may still come back as corrections, and one that's spread over kilometers, up to about four times.
- An element that the first search misses near an end is only added if the line then stays within a quarter of `wander` of the points there, but for stretches of up to 70 m, and each of its clothoids shifts its curve by `wander` or more.
- The fit is least squares for offsets up to a quarter of `wander`. A point that's further off pulls no harder. A first or last point of those in the fit that's over 0.1 m off the course of those next to it, when they agree, doesn't pull at all. It's still measured and listed.
- The line begins and ends abreast of the outermost points, even if those are out of order. Where the limits hold the line far from its points, it may run a little past them: the first and last elements still reach a point, and the last ends within 1 km of one.
- A curve that was built tighter or shorter than the limits is fitted at the limits, and isn't refused. If that moves it by tens of meters, the straights beside it turn too.
- Two arcs may share one clothoid, even if they turn opposite ways.
- A `wander` under 0.1 mm counts as 0.1 mm, and one over 10,000 km as that, both in the fit and in finding a long run.
- A limit on length that's under 1 mm counts as 1 mm in the fit. Whether an element is doubtful goes by the limits as they were given.
- To reach a left-out point, an end element is drawn on as it is. But a clothoid gives way to a straight where it runs out of curvature, or to an arc where it gets to the minimum radius, if it's then long enough to be an inner element. If it isn't, it carries on into a reverse curve in the first case, and in the second the survey is refused as `no_fit`, since no line could keep rules 2 and 11.

### Refusals
- Repeated points, and points that are out of order by less than 10 m, are measured where they lie. In a survey under 30 m long, a smaller step back may be refused. A turn of more than a right angle between chords is refused as `doubles_back`.
- Bad limits, coordinates and adjustments are refused before `lone_end`, and it comes before `doubles_back` and `no_fit`.
- `no_fit` means that no line within the limits was found abreast of every point. It's also the answer if one element would turn more than about 16 full circles.

### Steering
- Steering aims 0.01 mm inside each adjustment and each bound on shift, so that rounding can't break one. So it doesn't try for a support that has under 0.02 mm of room, such as one with no adjustment either way.
- An end of the plain fit that's abreast of a point stays so when the line is steered, to 1 mm.
- A steered clothoid between two arcs still tightens or opens out as it did.
