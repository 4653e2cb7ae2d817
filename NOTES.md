# Notes

## Open questions about the spec
- **Which design limits are there?** SPEC.md names only the minimum radius. We also take a shortest transition and a shortest arc or straight, as railway design codes do.
- **Is every point a support?** We take it that any point may be. One that isn't has an infinite adjustment.
- **Should the fit bend to keep supports within their adjustment?** We take it that it shouldn't. The line follows the points alone, and the adjustments only decide what's listed.

## Rules that must always hold
1. The line has no break: position, heading and curvature agree at every join.
2. No curve is tighter than the minimum radius that I gave.
3. Every point belongs to exactly one element.
4. Every support that needs more than its available adjustment is listed, and no other is.
5. Moving a point by its correction puts it on the line, at the distance that's reported for it.
6. I get the curves that were built. A fault in the track comes back as a correction, and not as an extra curve.
