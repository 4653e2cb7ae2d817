# alignment

This library recovers a railway's curves from points surveyed along its centerline. It's written in Stet, for survey programs in C++ or C. It divides the points into straights, arcs and clothoids (transitions whose bend changes steadily), and fits those as one unbroken line within your design limits. It gives each point's chainage, offset and correction, and lists the supports that can't be adjusted that far.

The line can be wrong and still look right, so read [Before you move track](#before-you-move-track) before you use its corrections.

## Try it
You need Stet, make and a C++20 compiler. These commands build a small caller, and fit a sample viaduct:

    make
    dist/realign 5500 300 200 0.02 < hosts/cpp/viaduct.csv

The report has these lines:

    element  kind      from (m)  length (m)  radius (m)
          0  straight     0.000     639.937
          1  clothoid   639.937     540.193
          2  arc       1180.129     899.743      6999.7 right
          3  clothoid  2079.872     540.188
          4  straight  2620.060     579.940

      point  element  chainage (m)  offset right (mm)
          0        0         0.000               -0.3
          1        0        32.000                0.2
    ...
    Supports beyond their adjustment: 3
    point 27 at 864.000 m needs 16.9 mm to the left, and has 10.0
    point 55 at 1760.000 m needs 25.5 mm to the right, and has 10.0
    point 56 at 1792.000 m needs 14.0 mm to the right, and has 10.0

    Doubtful elements: 0

The four numbers are the limits, in meters: the minimum radius, the shortest transition, the shortest arc or straight, and `wander`, which is how far the track may stray from its design. A bend that moves the line by less than `wander` is a fault to correct. A larger one may get elements of its own, and from about four times that size it nearly always does, if the limits on length leave room. So pass the line's real limits.

The survey has a line `north,east,left,right` for each point, in order along the track. The last two say how far its support can move each way. Blank lines are skipped. A line that begins with `#` is a comment, whatever follows, so **a point in it is skipped without an error, and each later point's index falls by one.** Any other line that isn't a point is an error, and so is any line with a zero byte, even a comment. The caller then names the first bad line, prints no report and exits with 1.

## Call it from C++
Save this as hosts/cpp/example.cpp, and run `make dist/example && dist/example`. It prints `20: move -0.030 m`.

```cpp
#include <cstdio>
#include "railway.hpp"

int main() {
  // North, east, and how far the support can move left and right, in order along the line.
  std::vector<railway::Point> points;
  for (int i = 0; i < 50; i++) points.push_back({32.0 * i, i == 20 ? 0.03 : 0.0, 0.01, 0.01});

  railway::Limits limits{.min_radius = 5500,
                         .min_transition_length = 300,
                         .min_arc_or_straight_length = 200,
                         .wander = 0.02};
  auto line = railway::fit(points, limits);  // This throws railway::Refused if the input is bad.
  for (size_t i : line.beyond_adjustment) {
    std::printf("%zu: move %.3f m\n", i, line.measurements[i].correction);
  }
}
```

Lengths are in meters, and headings are in radians, clockwise from north. Chainage is the distance along the line from its start. Offsets, corrections and curvatures are positive to the right, as seen facing the later points. Adjustments only decide which supports `fit` lists, so give infinite ones to a point that isn't at a support.

To ship, build with `stet release --lib c alignment.stet -o dist/c`, and link as the Makefile does. The generated dist/c/alignment.h describes every field, and C can use it directly. C has no defaults, so there you have to set each point's `left_out`.

A 10 km line takes about 0.1 s, and 110 km with 175,000 points takes 3 s. A survey of 1.3 million points can take 25 s and 360 MB.

## Before you move track
### Survey past the work
**Survey at least 100 m and four points past the stretch that you'll correct.** Near an end, an element can't be told from a fault. So sound points there may get large corrections, and a shifted pier may get too small a one. Even inside that margin, about 1 stretch of sound track in 10,000 can be over 25 mm out.

Stop in a straight, or well inside an arc, if you can. The margin often isn't enough on rough track that ends just inside a tight arc, or where a long run of shifted piers is near an end. Fit a survey in two parts if it has a gap of over 500 m.

### Check the end points
In a survey of five points or more, an end point is too far out if it's over 50 m from the next point, and that's also over three times the longest of the three steps that follow inward. The survey is then refused as `lone_end`, with that point's index. The first test goes by all the points. The second goes by the part from the first point that isn't left out to the last that isn't, with any left-out points between them.

Mend such a point if it's mistyped. If it's a true shot beyond a gap, delete it or survey the gap, since leaving it out isn't enough. **Neither test catches two mistyped points together at an end.** The line is bent to reach them, so check the last few points at each end yourself.

### Check the doubtful elements
Shifted piers or several bad points can pass for a curve, and a long gap can mislead the fit. The corrections there are then false. So `doubtful` lists each element for which either of these holds:
- It's neither the first nor the last, and it's shorter than 1.01 times its limit on length.
- It holds a point of a long run. A run is a series of consecutive points that are all more than `wander` off the line, on the same side. It's long if its greatest and least chainages are 100 m or more apart.

**Don't move track on or beside a doubtful element until you've checked it.** Compare it with the design drawings, and survey that stretch again, filling any gap. If the drawings have no such element, look there for shifted piers or bad points, even if no support is listed, and leave them out. Track that was built at its limits, or has really moved, is marked too. So if the element agrees with the drawings and the new points with the old, its corrections stand.

### Compare the other elements with the drawings too
**An empty `doubtful` is no guarantee.** The search isn't sure to find the line that was built, and it's known to miss in these ways:
- One or two badly placed points, on curves that are near the limits on length, can lose whole elements. Sound points far from them may then be told to move by a meter. In the surveys where we found this, leaving the bad points out mended it.
- Two shifted piers in a short clothoid can be hidden, with no extra element and nothing doubtful. They get corrections that are too small, and their sound neighbors are listed.
- A slight curve can be lost, most often within 300 m of a larger curve or beside a shifted pier. The line may then be out by 0.1 m.

## Leave points out
When you've found shifted piers or bad points, set `left_out` on them and fit again. The line then takes its shape from the other points alone, and the marked ones get their corrections from it. For the small caller, add `,out` to a point's line. This leaves out the viaduct's three shifted piers, and the radius comes back as 7000.0 m:

    sed '31s/$/,out/; 59,60s/$/,out/' hosts/cpp/viaduct.csv | dist/realign 5500 300 200 0.02

A left-out point keeps its index, and is checked, measured, listed and steered like any other. It counts toward a long run too, so its element may stay doubtful. The other points decide whether the survey doubles back, and it takes two different ones to make a line.

- **Leave out only the points that you've found to be wrong.** A stretch of them is a gap to the fit, and no length of gap is known to be safe. Leaving out 320 m can lose a short straight, with nothing doubtful, and send supports the wrong way. So compare the elements there with the drawings.
- **Keep the margin of 100 m and four points in the fit, beyond the last point that you leave out.** At an end, the line is only drawn on to reach left-out points, and can't know of a join among them or just before them. After 150 m it may be out by a meter. If it can't be drawn that far within your limits, the survey is refused as `no_fit`.
- **Mend a badly mistyped point, and don't just leave it out.** If it lands beyond an end, the line is drawn on to reach it, and if that's the start, every chainage grows. One that's 10 km out may get the survey refused as `no_fit`. One that's 100 km out can stop steering, so that no support is spared.

## Steer the line
A listed support means heavy work, and a line a few millimeters away may be within its reach. `steer` looks for one. Give the small caller `max_shift`, which is how many meters the line may move, and then the indexes of any points to hold:

    dist/realign 5500 300 200 0.02 0.02 < hosts/cpp/viaduct.csv

The table of points gains a column of shifts, and the report ends:

    Supports beyond their adjustment: 1
    point 55 at 1760.000 m needs 21.4 mm to the right, and has 10.0

    Supports spared: 2
    point 27 at 864.000 m, where the line moved 6.9 mm to the right
    point 56 at 1792.000 m, where the line moved 4.1 mm to the left

    Doubtful elements: 0

In C++, `railway::steer(points, limits, 0.02, {0, points.size() - 1})` does the same, and holds the first and last points. Its answer has all that `fit`'s has, for the steered line. It also has `shift`, which is how far the line moved to the right at each point, and `spared`, the supports that are no longer listed.

Steering starts from the line that `fit` gives, which is called the plain fit, and may change its place, lengths and radii. It spares as many supports as it can without listing another, and then moves as little as it can, by the sum of the squared shifts. The search isn't sure to find the best line, least of all on slight curves.

- **Hold the points where the line has to stay:** turnouts, platforms, and both ends of the work. The line shifts by no more than 1 mm there, but can still swing about one held point. So hold every point along a turnout or a platform, and several at each end. A held point is listed like any other.
- **A spared support may still be a shifted pier.** Steering moves the line toward a fault, and doesn't mend it. So look into each spared support as you would a listed one.
- **A support may have no adjustment left afterward,** whether it was spared or the line moved away from it. To keep some in hand, pass smaller adjustments. A support that stays listed may need a larger correction than before.
- **Supports with exactly enough adjustment can stop all steering,** even kilometers away. That can happen if you accept a listed support by setting its adjustment to its correction. Give it 0.001 mm more, which mended the survey where we found this.

Steering 110 km with 200 supports listed takes 2 to 15 s, and 1.3 million points take 32 s and 750 MB. With thousands listed it can take minutes, and the search tries fewer of the choices.

## What's proved
These rules say that an answer keeps your limits and agrees with itself. **They don't say that a line is found, or that it's the one that was built, or even near your points.**

Every line that's returned, plain or steered, keeps these rules:
- Each element starts with exactly the position, heading, curvature and chainage that the one before it ends with.
- At both ends of each element, the curvature is at most one over the minimum radius.
- Each element's kind agrees with its curvatures, and of any two that meet, exactly one is a clothoid. None is under 1 mm, and all but the first and last keep the limits on length.
- Each point has a measurement of its own, in the order given. Its chainage lies in the element that it names, and in no other. Its chainage and offset are taken at one place on the line, and its correction is the opposite of its offset.
- A support is listed exactly when its correction is more than its adjustment on that side.
- Each list of indexes is in order, with no repeats.

The plain fit keeps these too:
- An element is in `doubtful` exactly when the rule above says so, going by the lengths, chainages and offsets that are returned. That a long run goes by the `wander` that you gave, or by 0.1 mm if that's more, is only tested.
- With no point left out, the answer comes straight from the fit of all the points.

A steered answer keeps these, beside the plain fit of the same points and limits:
- `spared` is exactly the supports that the plain fit lists and this answer doesn't. `doubtful` is the plain fit's.
- If none is spared, the answer is exactly the plain fit's, and every shift is zero. Otherwise each shift is the point's plain offset less its steered one.

These hold of every call:
- The library never panics, whatever numbers it's given. If memory runs out, railway.hpp throws. That a call always ends isn't proved.
- `fit` always refuses a bad limit, coordinate or adjustment, and only blames one that is bad. The index in a refusal is that of a point that you gave, and `doubles_back` never names a left-out one.
- If none of those is bad, it refuses a survey as `lone_end` exactly when an end point is too far out, and names that point. It goes by the first test before the second, and the first end before the last.
- `steer` refuses a `max_shift` that isn't finite and above zero as `bad_limits`, and otherwise a held index that isn't a point's as `bad_hold`. With neither, it refuses just what `fit` does, and in the same way.

The last rules are checked on every call, and what's proved is that no line gets by the check. A plain fit that fails one is tried again or refused as `no_fit`, and a steered line is passed over.
- Each point is abreast of the place where it's measured, to 1 mm.
- Leaving points out of the plain fit gives the others the same offsets as deleting them would, to 0.1 mm, if neither survey is refused. Their chainages may differ.
- Steering lists no support that the plain fit doesn't. It keeps the kinds of element and their order, and each arc turns the same way.
- No shift is over `max_shift`, or over 1 mm at a held point. That says nothing of the line between the points.

## What's only tested
Everything else is only tested, including all of the C++. Most of the tests in hosts/cpp draw random railways, and check the answers with geometry of their own:
- Each element really arrives at its stated end, to 0.001 mm, which the proof about joins relies on. Offsets are true distances to 0.001 mm, and chainages to 1 mm.
- A fit is found, and has the elements that were built. Offsets are within 5 mm of the true ones with up to 3 mm of noise, and within 12 mm with long waves and bad points too.
- Shifted piers that are left out get their true corrections, to 5 mm.
- Steering does as well as a known line. In larger trials it fell short on about 1 in 100 viaducts with slight curves, and under 1 in 1,000 others.

The library sometimes misses, so some tests count how often. A stretch is missed if an offset inside the margin is over 25 mm out.

| The survey | How often it's missed |
|-|-|
| A stretch of sound track, cut from a line that's near its limits | At most 1 in 1,000 |
| One that ends just inside a tight arc, and has one shifted pier | At most 2 in 1,000 |
| One with up to 400 m of shifted piers near an end | About 4 in 10 |
| A whole line with such a fault, which is missed if it gets extra elements | About 1 in 5 |

The Stet tests check the other refusals, what `wander` does, and how the line is drawn on. test/small_caller.sh checks the small caller, and damages each byte of a survey to see that no point is dropped without an error.

## Work on it
Run `stet prove` for the proofs, and `stet test --scripts` for all the tests. NOTES.md has the rules that must always hold, and the finer points of how the library behaves.

| File | Its job |
|-|-|
| alignment.stet, report.stet | The exported `fit`, its claims and its results |
| steer.stet | The exported `steer`, its claims and its results |
| lone_ends.stet | Finds an end point that's too far out |
| doubt.stet | Marks the doubtful elements |
| left_out.stet, extension.stet | Fit the points that aren't left out, and draw the line on to reach the rest |
| recovery.stet | Runs the next five steps |
| stations.stet | Thins the points to chords of about 10 m |
| strays.stet | Sets aside a bad first or last point |
| reading.stet | Sketches the line as runs of steady curvature |
| draft.stet | Revises the sketch into real elements, by way of pruning.stet, slight_bends.stet and ends.stet |
| fitting.stet | Fits lengths and curvatures, by way of plan.stet, stage.stet and least_squares.stet |
| geometry.stet, projection.stet | Trace an element, and find where a point lies beside it |
| steering_search.stet | Steps from the plain fit to a steered line, and checks it |
| site.stet, windows.stet | State what the points and the limits allow of a step |
| sparing.stet | Chooses the supports to spare |
| leeway.stet, nearest.stet | Model how the line can move, and find the least move that does a job |
| layouts.tests, surveys.tests | Build known lines and surveys for the Stet tests |
| hosts/cpp/trials.hpp, reference.hpp | Draw random railways for the C++ tests, and check the answers |
