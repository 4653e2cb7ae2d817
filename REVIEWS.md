# Reviews

## 2027-01-09, at b27ad6d
I tried about 75,000 surveys of known lines through a C++ caller: sparse, clustered and repeated points, loops, reverse and compound curves, lines at their limits, bad points, and points left out in the middle, at the ends or mistyped. I steered with points left out and under tight and loose bounds, and timed lines of up to 1,200 km. The small caller got odd fifth fields, CRLF, a file cut short, the same file twice and its own report. I saw no panic, and no break of a proved rule. I found two bugs.

In the cases below, the line starts at north 0, east 0, heading north. It has a point every 32 m, exactly on it unless the case says otherwise, and each can move 10 mm either way. "A curve of 260, 110" has a clothoid of 260 m at each end and an arc of 110 m. "The bend" is a straight of 640, a right curve of 540, 900 at radius 7,000, and a straight of 580. The limits are given as the small caller takes them.

### Bug 1: a survey that ends just inside an arc at or near the minimum radius gets false corrections, hundreds of meters back
**Input:** points 0 to 39 of the bend, which end 68 m into its arc, with `7000 200 200 0.02`. To see the like at once, run `head -n 43 hosts/cpp/viaduct.csv | dist/realign 7000 300 200 0.02`.

**Right answer:** every point lies on a line that keeps the limits, so nothing should be listed (rule 6). README.md allows for a missed element at an end, but only by `wander` and 5 mm from 40 m and four points inside, and says that a margin of 100 m and four points is enough.

**What it did:** it gave a straight of 611.8 m and a clothoid of 636.2 m, and listed 23 of the 40 supports. Point 30, which is 288 m from the end, is 105 mm off, and point 39 is 301 mm off. Point 15, which is 768 m from the end, is listed too. Element 1 is doubtful, but a second survey would agree with the first.

- With a minimum radius of 6,500 it lists 14, and with 5,000 none. With one more point it lists none. The points in reverse order fail in the same way.
- It can come with no warning. Take points 0 to 32 of a straight of 700 and a right curve of 300, 400 at radius 5,500, with `5500 300 200 0.02`. Seven are listed, by up to 66 mm. Point 27, which is 160 m from the end, is 25.3 mm off. Nothing is doubtful.

### Bug 2: one or two bad points on a short curve can lose whole elements
**Input A:** a straight of 1,000, a right curve of 260, 110 at radius 6,000, and a straight of 700, with `3000 100 100 0.02`. Points 41 and 42 are 5 m to the left.

**Input B:** a straight of 600, a left curve of 110, 120 at radius 6,000, a straight of 110, a left curve of 120, 120 at radius 7,000, and a straight of 400, with the same limits. Point 30 alone is 2 m to the right.

**Right answer:** the elements that were built, with just the bad points listed (rule 6). Its exception doesn't apply, since these faults are too short to hold an element. The library gives that answer when the bad points are left out.

**What it did:** in A, the last straight is lost in a clothoid of 1,069 m, and the radius is 7,062 m. It lists 37 of 73 supports, and sound point 72, which is 960 m past the bad ones, is told to move 1,179 mm. In B it gives seven elements for nine, and lists 28 of 57 supports, with sound ones up to 622 mm off. The bad point is reported at 1,407 mm. Both answers have doubtful elements.

It's rare. One bad point put the line over 20 mm out in 20 of 8,000 lines whose elements were within 20 m of limits of 100 m, and in none of 14,000 with more room or wider curves. Longer limits aren't safe from two. Take a straight of 500, a left curve of 250, 250 at 8,000, a straight of 240, a left curve of 230, 230 at 9,000, and a straight of 500, with `5000 200 200 0.02`. With points 30 and 31 10 m to the left, it lists 40 of 84.

### For the owner to decide
README.md or NOTES.md allows each of these, but each could hurt a crew. The limits are `5000 200 200 0.02` unless they're given. The first three come with nothing doubtful.

1. **Two shifted piers in a short clothoid can be hidden, with no extra element.** Take a straight of 600, a right curve of 130, 150 at 6,000, and a straight of 800, with `3000 100 100 0.02`. Points 22 and 23 are 50 mm to the right. They're reported at 7.3 and 12.0 mm, so point 22 isn't listed. Sound points 20, 21 and 24 are, by up to 31.5 mm.
2. **A left-out stretch of 320 m can mislead the fit,** though README.md only says to keep well under 500 m. Take a straight of 600, a right curve of 150, 170 at 10,000, a straight of 110, a left curve of 140, 230 at 9,000, and a straight of 500, with `3000 100 100 0.02`. Points 33 to 41 are 60 mm to the right, and left out. The middle straight is lost, and they're reported at -44 to 65 mm, so five are to move the wrong way or not at all.
3. **Sound points that are left out at an end get false corrections.** With points 0 to 26 of the bend and the last three left out, four are listed, by up to 309 mm. With none left out, none is.
4. **`lone_end` misses a mistyped point beside a left-out end** (NOTES.md's open question). Take the bend without its first straight. Leave point 0 out, and mistype point 1 as north -3,000, east 100. It lists 79 of 81 supports, with sound ones up to 21 m off. Two elements are doubtful.
5. **It also misses two mistyped points at an end.** Add 1,000 m to the norths of the bend's points 99 and 100. It lists 64 supports, with sound ones up to 13.6 m off. Add 10,000 m instead, and the line is bent to reach them, so that nothing is listed. Both answers have a doubtful element.
6. **A mistyped point that's left out still changes the others' results.** Take 10,000 m from the north of the bend's point 50, and every other chainage grows by 8,401 m, with nothing doubtful. It can also stop steering. On a straight of 3,200 m, leave out points 48 to 52, which are 14 mm to the right, and steer by 0.02 with point 0 held. All five are spared. If point 20 is also left out, and mistyped as north 100,000, none is.
7. **Leaving sound points out can get a survey refused.** Bug 1's survey at radius 5,500 is `no_fit` with points 29 to 32 left out, though it's fitted exactly with them deleted.
8. **Steering can take minutes.** A line of 158 km with a point every 5 m, and 7,597 supports listed, took 200 s. Its plain fit took 7 s.

## 2027-01-09, at adb93a0
The code is the same as in the review above, so its bugs and gaps stand, and the numbers here go on from its. The cases follow its conventions, with coordinates rounded to 0.1 mm.

I looked where it didn't, with about 145,000 surveys of known lines:
- Short stretches cut from a longer line, and limits on length that are near the real ones. Bugs 3 and 4 came from these.
- Each limit changed by itself, noise of up to 20 mm, very long and very flat elements, metro curves, mixed spacing, overlaps, shuffled points, and left-out points given out of order.
- Steering under bounds from 5 mm up, with held stretches, gaps, left-out ends, and adjustments that are zero, infinite or exactly enough. A looser bound never spared fewer.
- Lines of 96 km under wrong limits, of which the slowest took 12 s. Four threads at once, a 64 KB stack, memory over 4,800 calls, and the release build.
- The small caller with a byte order mark, UTF-16, full-width commas, damaged files and a full disk.

I saw no panic, and no break of a proved rule. I found three bugs.

### Bug 3: a short survey that crosses a join can come back as one clothoid, with most of its sound supports listed
**Input A:** a straight of 600, a right curve of 360, 460 at radius 9,000, a straight of 290, a left curve of 360, 360 at 7,000, and a straight of 600. Give points 46 to 75 alone, with README.md's limits, `5500 300 200 0.02`. They cover the middle straight, and over 300 m of the clothoid on each side.

**Input B:** a straight of 600, a right curve of 370, 320 at 12,000, a straight of 420, a left curve of 340, 400 at 12,000, and a straight of 600. Give points 45 to 72 alone, with the same limits.

To see the like at once, run `head -n 30 hosts/cpp/viaduct.csv | dist/realign 5500 500 200 0.02`. That viaduct's clothoids are 540 m long.

**Right answer:** a clothoid, a straight and a clothoid, with nothing listed (rule 6). The points are exact, the line is well within its limits, and each join is over twice README.md's margin from an end. The library gives that answer if the shortest transition is 200 instead of 300.

**What it did:** each came back as a single clothoid. A lists 26 of 30 supports. The ends are up to 304 mm off, and a point in the middle of the straight is 98 mm off. Its element is doubtful, but a second survey would agree with the first. B lists 22 of 28, with a point 128 m from the end 52.5 mm off, and **nothing is doubtful**. The viaduct loses its straight of 640 m, and lists 9 of 27 sound supports, by up to 162 mm, with nothing doubtful.

- Unlike bug 1, a smaller minimum radius doesn't help. A is right with one more point at either end.
- Of 6,000 exact surveys that reached 100 to 700 m past each end of the straight in a reverse curve, 127 were over 25 mm out inside the margins. 33 of those had nothing doubtful.
- It's commoner and larger under longer limits. With `5500 450 300 0.02`, it was 601 of 8,000, and up to 260 mm. Of stretches of up to 2.5 km that were cut from anywhere, 76 of 8,000 were over 25 mm out, and 41 of those had nothing doubtful.

### Bug 4: a long survey can lose a last straight of 400 m
**Input:** a straight of 600, a right curve of 580, 700 at radius 9,000, a straight of 350, a left curve of 660, 380 at 9,000, and a straight of 600. Give points 32 to 154 alone, with `5500 450 300 0.02`. That's 3.9 km, and it ends 418 m into the last straight.

**Right answer:** the eight elements that it crosses, with nothing listed (rule 6). The library gives that answer with `5500 300 200 0.02`, and it's also right under the same limits if the survey starts at point 0.

**What it did:** the last clothoid and the straight came back as one clothoid of 1,121 m. It lists 37 supports, from point 110 on, which is 1.4 km from the end. Point 147, which is 224 m from the end, is 223 mm off, and the last is 583 mm off. One element is doubtful.

- It can come with no warning. Points 0 to 148, with `5500 500 200 0.02`, end 226 m into the straight. Nine are listed, point 143 is 39 mm off at 160 m from the end, and nothing is doubtful.
- It's rare. Of 8,000 surveys through a reverse curve under the first limits, 7 were over 25 mm out inside the margins. A smaller minimum radius doesn't help here either.

### Bug 5: the small caller drops the points after a zero byte in a line, and says nothing
**Input:** `sed '58{N;N;s/\n/\x00/g}' hosts/cpp/viaduct.csv | dist/realign 5500 300 200 0.02`. A damaged file can do the same, as when 512 bytes are zeroed from the end of line 53.

**Right answer:** an error that names the line, since it isn't `north,east,left,right`. That's what any other text after the fourth number gets, and what a line of zero bytes gets.

**What it did:** it printed a report and exited with 0. Shifted piers 55 and 56 are gone from it, so one support is listed instead of three, and every later point has the wrong index. The zeroed block loses 14 points in the same way.

### For the owner to decide
9. **A few supports with exactly enough adjustment can stop all steering, even kilometers away.** A caller meets this if it accepts a listed support by setting its adjustment to the correction that `fit` gave. On the bend, with `5000 200 200 0.02`, put points 4 and 16 50 mm to the right, point 10 50 mm to the left, and point 92 13 mm to the right. Set the adjustments of the first three to the size of their corrections, and steer by 0.02. None is spared. With 0.001 mm more for each, point 92 is, and the line moves by under a millionth of a millimeter at those three. On drawn viaducts where each support over 20 mm out was accepted in that way, 63 of 600 spared fewer than with the extra 0.001 mm. NOTES.md says that steering aims inside each adjustment, but not that this can cost the other supports.
