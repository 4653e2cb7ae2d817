# alignment

A library for C++ that recovers a railway's curves from points surveyed along its centerline. It divides them into straights, arcs and clothoids, and fits those as one unbroken line within your design limits. It gives each point's chainage, offset and correction, and lists the supports that can't be adjusted that far. It also marks the elements that may be wrong, and lets you leave shifted piers out of the fit. A second call steers the line a little, so that fewer supports are listed.

## Try it
You need Stet, make and a C++20 compiler.

    make
    dist/realign 5500 300 200 0.02 < hosts/cpp/viaduct.csv

The numbers are the four limits below. Here's how the report begins and ends:

    element  kind      from (m)  length (m)  radius (m)
          0  straight     0.000     639.937
          1  clothoid   639.937     540.193
          2  arc       1180.129     899.743      6999.7 right
          3  clothoid  2079.872     540.188
          4  straight  2620.060     579.940

      point  element  chainage (m)  offset right (mm)
          0        0         0.000               -0.3
          1        0        32.000                0.2
    ...
    Supports beyond their adjustment: 3
    point 27 at 864.000 m needs 16.9 mm to the left, and has 10.0
    point 55 at 1760.000 m needs 25.5 mm to the right, and has 10.0
    point 56 at 1792.000 m needs 14.0 mm to the right, and has 10.0

    Doubtful elements: 0

Blank lines are skipped. A line that begins with `#` is a comment, whatever follows. So a point in it is skipped without an error, and the index of each later point falls by one. A line that can't be read as a point is an error, and so is any line with a zero byte in it, even a comment. The error names the first bad line, no report is printed, and the exit status is 1.

## Call it
Include hosts/cpp/railway.hpp, and compile and link as the Makefile does. To ship, build the library with `stet release --lib c alignment.stet -o dist/c`. The generated dist/c/alignment.h describes every field, and C can use it directly.

```cpp
#include <cstdio>
#include "railway.hpp"

int main() {
  // North, east, and how far the support can move left and right, in order along the line.
  std::vector<railway::Point> points;
  for (int i = 0; i < 50; i++) points.push_back({32.0 * i, i == 20 ? 0.03 : 0.0, 0.01, 0.01});

  // This throws railway::Refused if the input is bad.
  auto line = railway::fit(points, {.min_radius = 5500,
                                    .min_transition_length = 300,
                                    .min_arc_or_straight_length = 200,
                                    .wander = 0.02});
  for (size_t i : line.beyond_adjustment) {
    std::printf("%zu: move %.3f m\n", i, line.measurements[i].correction);  // 20: move -0.030 m
  }
}
```

- Lengths are in meters. Headings are in radians, clockwise from north. Offsets, corrections and curvatures are positive to the right, as seen facing the later points.
- Give a point that isn't at a support infinite adjustments.
- `wander` is how far the track may stray from its design. A bend that moves the line by less is a fault to correct. A larger one may be given elements of its own, and from about four times that size it nearly always is, if the limits on length leave room for them. So pass the line's real limits, and look over the elements.
- Survey at least 100 m and four points past the stretch that you'll correct. Near an end, an element can't be told from a fault. So sound points there may get large corrections, and a shifted pier may get too small a one. Inside that margin, up to about 1 stretch of sound track in 10,000 is still over 25 mm out (see "What's only tested").
- In a survey of five points or more, an end point is too far out when it's over 50 m from the next point, and that's also over three times the longest of the three steps that follow inward. The survey is refused as `lone_end`, with that point's index. Mend the point if it's mistyped. If it's a true shot beyond a gap, delete it or survey the gap. Marking it `left_out` isn't enough, since this test goes by all the points.
- If that finds no end too far out, the same test is made on the part of the survey from the first point that isn't left out to the last that isn't. Left-out points within that part still count, and the index is the one in the whole survey.
- **Neither test catches two mistyped points together at an end,** since the step between those two is short. The line is then bent to reach them, so check the last few points at each end yourself.

A 10 km line takes about 0.1 s, and 110 km with 175,000 points takes 3 s. 1.3 million points take 25 s and 360 MB.

## Doubtful elements
Shifted piers or several bad points in a row can pass for a curve, and a long gap can mislead the fit. The corrections there are then false, and look true. So the result's `doubtful` lists the index of each element for which either of these holds:
- It's neither the first nor the last, and it's shorter than 1.01 times its limit on length.
- It holds a point of a long run. A run is a series of consecutive points, in the order given, that are all more than `wander` off the line, on the same side. It's long if its greatest and least chainages are 100 m or more apart.

Adjustments play no part in this, and the list changes no other result. The small caller ends its report with a line for each, such as `element 2 from 955.600 m to 1155.600 m`.

**Don't move track on or beside a doubtful element until you've checked it.** Compare it with the design drawings, and survey that stretch again, filling any gap. If the drawings have no such element, look there for shifted piers or bad points, even if no support is listed, and leave them out of the fit.

Track that was built at its limits, or has really moved, is marked too. So if the element agrees with the drawings and the new points with the old, its corrections stand.

An empty list is no guarantee, since a wrong line can have long elements and stay near its points. A survey with a gap of over 500 m is best fitted in two parts.

## Leave points out
When you've checked a doubtful element and found shifted piers, mark their points `left_out` and fit again. The line then takes its shape from the other points alone, and the marked ones get their corrections from it.

```cpp
// The drawings have one arc here, and piers 40 to 48 have moved.
for (size_t i = 40; i <= 48; i++) points[i].left_out = true;
auto line = railway::fit(points, limits);
```

For the small caller, add `,out` to a point's line. Any other fifth field is an error.

    sed '31s/$/,out/; 59,60s/$/,out/' hosts/cpp/viaduct.csv | dist/realign 5500 300 200 0.02

That leaves out the viaduct's three shifted piers. The radius comes back as 7000.0 m, and the report has:

    point 27 at 864.000 m needs 17.3 mm to the left, and has 10.0
    point 55 at 1760.000 m needs 26.2 mm to the right, and has 10.0
    point 56 at 1792.000 m needs 14.7 mm to the right, and has 10.0

- A left-out point keeps its index, and is checked, measured and listed like any other. It counts toward a long run too, so its element may stay doubtful.
- The other points decide whether the survey doubles back, and it takes two different ones to make a line.
- `steer` starts from this fit, and then treats a left-out point like any other.
- The mark is off unless you set it. In C, which has no defaults, give each `alignment_Point` an initializer or set the field.

**A long stretch of left-out points is a gap in the survey, as far as the fit can tell.** A gap can mislead the fit, and the corrections in it are only as good as the line across it. So leave out just the points that you've found to be wrong, and keep each stretch well under 500 m.

**At an end of the survey, it's worse than a gap.** The line is only drawn on to reach the left-out points, so it can't know of a join among them or just before them, and 150 m on it may be out by a meter. So keep the margin of 100 m and four points in the fit, beyond the last one that you leave out. If a clothoid can't be drawn on that far within your limits, the survey is refused as `no_fit`.

Mend a point that's badly mistyped, if you can. If it lands beyond an end, the line is drawn on to reach it too, and if that's the start, every chainage grows. One that's 10 km or more out may be refused as `no_fit`, as 6 of 4,000 mistyped points were in trials.

## Steer the line
A listed support means heavy work, and a line a few millimeters away may be within its reach. `steer` looks for one. Give the small caller `max_shift` in meters, and then the indexes of any points to hold:

    dist/realign 5500 300 200 0.02 0.02 < hosts/cpp/viaduct.csv

The table of points gains a column, `shift right (mm)`, and the report ends:

    Supports beyond their adjustment: 1
    point 55 at 1760.000 m needs 21.4 mm to the right, and has 10.0

    Supports spared: 2
    point 27 at 864.000 m, where the line moved 6.9 mm to the right
    point 56 at 1792.000 m, where the line moved 4.1 mm to the left

    Doubtful elements: 0

From C++:

```cpp
// The line may shift by 20 mm, but only by 1 mm at the first and last points.
auto steered = railway::steer(points, limits, 0.02, {0, points.size() - 1});
for (size_t i : steered.spared) std::printf("%zu: the line moved %.4f m\n", i, steered.shift[i]);
```

The answer has all that `fit`'s has, for the steered line. `shift` is how far the line moved to the right at each point, which is its plain offset less its steered one. `spared` lists the supports that the plain fit lists and this answer doesn't. `doubtful` is the plain fit's list.

The line keeps its kinds of element and your limits, while its place, lengths and radii may change. It spares as many supports as it can without listing another, and then moves as little as it can, by the sum of the squared shifts. If it can spare none, you get exactly the plain fit. A `max_shift` that isn't finite and above zero is refused as `bad_limits`, and a held index that isn't a point's as `bad_hold`.

**Hold the points where the line has to stay:** turnouts, platforms, and both ends of the work, where it meets track that won't be moved. The line shifts by no more than 1 mm there, and can still swing about one held point. So hold every point along a turnout or a platform, and several at each end. A held point is listed like any other.

**A spared support may still be a shifted pier.** Steering moves the line toward a fault, and doesn't mend it or say why it's there. So look into each spared support as you would a listed one. **It may also have no adjustment left,** since the line moves only just far enough, and the same goes for a support that the line moved away from. To keep some in hand, pass smaller adjustments. A support that stays listed may need a larger correction than before.

The search isn't sure to find the best line. Here's how often it fell short on drawn viaducts with a pier every 32 m. The known line cleared its supports and each bound on shift by 0.5 mm.

| The viaducts | Compared with | It fell short in |
|-|-|-|
| One to four curves, some at their limits | A known line that clears every support | 0 of 2,999 |
| The same, with supports that compete | A known line that leaves some listed | 1 of 1,500 |
| Two curves of 20 seconds to half a degree | A known line that clears every support | 15 of 1,444 |
| A straight, with supports that compete | The best of all lines | 4 of 10,000, which spared as many but moved further |

Where we looked into a miss on those slight curves, the known line had a join hundreds of meters or more from the plain fit's. The search only tries lines whose joins are near.

Steering 110 km with 200 supports listed takes about 2 s, or about 15 s if it has 170 curves. 1.3 million points with 180 listed take 32 s and 750 MB. The time grows with the number listed: 11 km with 750 fasteners listed takes 2 s, and 110 km with 12,000 takes over 2 minutes. With thousands listed, the search tries fewer of the choices.

## What's proved
These rules say that an answer keeps your limits and agrees with itself. **They don't say that a line is found, or that it's the one that was built, or even near your points.** That's only tested, and REVIEWS.md has surveys where it fails. It's also only tested that the chainages and offsets are true distances along the line and to its right.

For every line that's returned, plain or steered:
- Each element starts with exactly the position, heading, curvature and chainage that the one before it ends with.
- At both ends of each element, the curvature is at most one over the minimum radius.
- Each point's chainage lies in the element that it names, and in no other.
- A support is listed exactly when its correction is more than its adjustment on that side. The list holds only points' indexes, in order and with no repeats.
- In the plain fit, an element is in `doubtful` exactly when the rule above says so, going by the lengths, chainages and offsets that are returned. The list holds only elements' indexes, in order and with no repeats. That a long run goes by the `wander` that you gave, or by 0.1 mm if that's more, is only tested.
- Each element's kind agrees with its curvatures. None is under 1 mm, and all but the first and last keep the limits on length.
- Of any two elements that meet, exactly one is a clothoid.
- Each point has a measurement of its own, in the order given. Its chainage and offset are taken at one place on the line, and its correction is the opposite of its offset.

For every plain fit:
- Leaving points out gives the other points the same offsets as deleting them would, to 0.1 mm, if neither survey is refused. Their chainages may differ. This rule is checked on every call: the library compares the offsets, and refuses the survey as `no_fit` if they disagree.
- With no point left out, the answer comes straight from the fit of all the points.

For every steered answer, beside the plain fit of the same points and limits:
- No support is listed unless the plain fit lists it. `spared` is exactly the difference, in order and with no repeats.
- No shift is over `max_shift`, or over 1 mm at a held point. That's at the points, and says nothing of the line between them.
- If none is spared, the answer is exactly the plain fit's, and every shift is zero. Otherwise each shift is the point's plain offset less its steered one.
- It has the same kinds of element in the same order, each arc turns the same way, and `doubtful` is the same.

The search measures each line that it finds, and passes over one that shifts too far, lists another support or changes an element's kind. So those rules are checked on every call, and the proof is that no line gets by the check. That it spares any support, or moves as little as it can, is only tested.

For every call:
- The library never panics, whatever numbers it's given. That doesn't cover running out of memory, when railway.hpp throws and the process carries on. That a call always ends isn't proved.
- `fit` always refuses a bad limit, coordinate or adjustment, and only blames one that is bad. The index in a refusal is that of a point that you gave, and `doubles_back` never names a left-out one.
- If none of those is bad, it refuses a survey as `lone_end` exactly when an end point is too far out, by either test. The refusal names that point. If there are several, it goes by the first test before the second, and names the first end before the last.
- `steer` refuses a bad `max_shift` as `bad_limits`, and otherwise a bad held index as `bad_hold`. With neither, it refuses just what `fit` does, and in the same way.

One more rule is checked on every call: each point is abreast of the place on the line where it's measured, to 1 mm. A line that fails that is fitted again, or refused as `no_fit`, and a steered one is passed over.

## What's only tested
hosts/cpp/tests.cpp checks these on random railways, with geometry of its own:
- An element that's drawn from its start, length and curvatures arrives within 0.001 mm and a billionth of a radian of its stated end. The proof about joins relies on that.
- Offsets from the fitted line are right to 0.001 mm, and chainages to 1 mm.
- A fit is found, and has the elements that were built. With up to 3 mm of noise, offsets are within 5 mm of those from the true design. With long waves and bad points too, they're within 12 mm.
- A bad point near an end, points that are a little out of order and very loose limits don't spoil the line. A slight curve between long straights is found, or leaves offsets under four times `wander`. One of 4 minutes of arc or more, with 400 m of straight between it and other curves, is nearly always found.
- Where a survey stops near a join, the offsets from 40 m and four points inside it are within `wander` and 5 mm of the true ones. With a shifted pier near the end, that takes 100 m.
- No more than 55 of 300 faults, of up to 150 mm and 400 m, pass for curves.
- No element lies wholly beyond the points, and the line ends within 1 km of one, even under limits that the track breaks.

The search is local, so it isn't sure to find the best line, and `doubtful` doesn't always show when it hasn't. It got all of 2,000 lines with six curves mostly at their limits right. But it lost 1 of 3,000 slight curves among others, by 51 mm. Within 300 m of a larger curve, a slight one was over 20 mm out in 56 of 300 trials, and by up to 0.1 m. A shifted pier beside a slight curve can hide it too. And a gap of 1 km in the points misled it in 2 of 300.

hosts/cpp/stretch_tests.cpp cuts stretches from lines whose radii and lengths are at or near their limits. They have up to 1 mm of noise and a point every 5 to 33 m, and run in either direction. It counts those with an offset that's over 25 mm out, inside the margin of 100 m and four points. After test/stretches.sh, `dist/stretches/stretch_tests 20000` gives these:

| The stretch | Over 25 mm out |
|-|-|
| Short, across an arc or a straight and the joins at its ends | 0 of 20,000 |
| Ending up to 150 m into an arc at or near the minimum radius | 2 of 20,000 |
| Long, and ending up to 600 m into a straight | 0 of 20,000 |
| Cut from anywhere | 0 of 20,000 |
| Ending in such an arc, with one pier shifted by up to 60 mm | 8 of 10,000 |
| With piers shifted by up to 150 mm over 60 to 400 m, near an end | 399 of 1,000 |

The last is the fault that the points often can't tell from the design. Rough track does worse than sound track too, since an element that's missing at an end is only put back if the line then follows the points closely. With waves of 6 mm and 2 mm of noise, about 1 in 9 of those that ended in such an arc was over 25 mm out. So stop a survey in a straight, or well inside an arc, if you can.

hosts/cpp/steering_tests.cpp checks steered lines with the same geometry, on awkward surveys too. It checks that an end which was abreast of a point stays so, that a long viaduct takes under a minute, and a sample of each kind of trial in the table above.

hosts/cpp/left_out_tests.cpp compares surveys that have points left out with the same ones after deleting them, refusals included. It checks that shifted piers get their true corrections to 5 mm, that the line ends abreast of left-out points, and that a badly mistyped one doesn't stop steering.

The Stet tests check when a survey has too few points or doubles back, what `wander` does, and how each kind of element is drawn on. test/small_caller.sh checks the small caller, and damages each byte of a survey to see that no point is dropped without an error. Nothing in C++ is proved.

## How it works
| File | Its job |
|-|-|
| alignment.stet, report.stet | The exported `fit`, its claims and its results |
| steer.stet | The exported `steer`, its claims and its results |
| lone_ends.stet | Finds an end point that's too far out |
| doubt.stet | Marks the doubtful elements |
| left_out.stet, extension.stet | Fit the points that aren't left out, and draw the line on to reach the rest |
| recovery.stet | Runs the next five steps |
| stations.stet | Thins the points to chords of about 10 m |
| strays.stet | Sets aside a bad first or last point |
| reading.stet | Divides the chords into runs of steady curvature |
| draft.stet | Revises those into real elements, by way of pruning.stet, slight_bends.stet and ends.stet |
| fitting.stet | Fits lengths and curvatures, by way of plan.stet, stage.stet and least_squares.stet |
| geometry.stet, projection.stet | Trace an element, and find where a point lies beside it |
| steering_search.stet | Steps from the plain fit to a steered line, and checks it |
| site.stet, windows.stet | State what the points and the limits allow of a step |
| sparing.stet | Chooses the supports to spare |
| leeway.stet, nearest.stet | Model how the line can move, and find the least move that does a job |
