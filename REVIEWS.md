# Reviews

## 2027-01-09, of 204a14b
I called `segment` from a built program, and checked the answers with separate code. I tried:
- rooms, stairs and pyramids with known answers, and simulated tripod scans of up to 1.3 million points
- 5,000 jumbles with ties, rounded coordinates, extreme scales and extreme options
- 2,500 tilted scenes with and without snapping, and 36 timings of awkward clouds and options
- the same scan several times over, both as exact copies and as fresh readings

Nothing panicked or was slow, no boundary was invalid, and I found no bug in snapping.

### Bugs, worst first
Lengths are in metres. All use a tolerance of 0.01, an angle tolerance of 15 degrees, a minimum size of 100 and
the defaults otherwise. Ranges include both ends. Rule numbers are those of NOTES.md.

Bugs 1 to 4 have since been fixed. Bug 5 remains, and README.md's limits name it.

1. **A solid floor loses most of its net area if each point is measured five times.**
   - Input: (x, y, 0.0002k), for x and y from 0 to 2 in steps of 0.02, and k from 0 to 4.
   - Right: one patch with no hole and a net area of 4, as with four readings or five exact copies. The ordinary
     space between points is no hole (rule 13), and README.md says that there's no need to thin a scan. Its limit
     on clumps is for those over three tolerances across, and these are under a tenth of one.
   - Got: one patch of all 51,005 points, with a hole of 13,611 vertices and **a net area of 0.68**. With y in steps
     of 0.1, the net area is 0.05. Random noise of 0.001 in place of the 0.0002k gives 0.81. A `neighbor_count`
     of 24 gives 4 for the first input.
2. **The space between fine scan lines comes back as holes.**
   - Input: (x, y, 0), for x from 0 to 2 in steps of 0.001, and y from 0 to 2 in steps of 0.05. No point is repeated.
   - Right: one patch with no hole and a net area of 4, as with x in steps of 0.002. README.md says that lines
     within about eight tolerances are joined, and the space between lines is no hole (rule 13).
   - Got: one patch of all 82,041 points, with 36 holes and **a net area of 0.86**. With y in steps of 0.08 it's
     0.09, or about 1.5 with noise of 0.001.
3. **A face of scan lines is lost, or breaks up, if the scan is repeated.**
   - Input: (x, y, 0.0002k), for x from 0 to 2 in steps of 0.02, y from 0 to 2 in steps of 0.2, and k from 0 to 4.
   - Right: one patch of all 5,555, as with one reading or four. The lines are ten times as far apart as the
     places along them, and measuring a face more densely mustn't break it up (rules 5 and 9). README.md's exact
     rule for a step counts each reading, but none of its limits warns that repeating a scan loses faces.
   - Got: two patches of about 500 points at the floor's ends, and **4,528 leftovers**. With y in steps of 0.4,
     three readings are enough to leave every point over.
   - A scanner that stands still and adds up its frames gives such points. I simulated one at (2.2, 1.7, 1.2) in a
     room of 6 by 4 by 2.7, with beams every 2 degrees from −44 to 44, a reading every 0.4 degrees, and range
     noise of 0.003. One frame gave 6 patches and 8 corners, five gave 12 and 3, and ten gave 77 and 2.
4. **Points at random get false holes if each is measured three times.**
   - Input: 6,400 places at random on a level square of 4 by 4. Each is given three times, with fresh Gaussian noise
     of 0.001 on each coordinate.
   - Right: no hole, as with one reading (rule 13). README.md allows one for about every 50 million points.
   - Got: **5 to 15 holes in each of ten draws**, and a net area of about 15.3 where one reading gives 15.8. Two
     readings gave holes in three draws of five. A room that's measured this way at a spacing of 0.08 had its 12
     creases cut into 19 or 20.
5. **Opposite faces of a pyramid get a crease, though they only touch at its tip.**
   - Input: (x, y, −0.3 max(|x|, |y|)), for x and y from −0.99 to 0.99 in steps of 0.02.
   - Right: four creases. NOTES.md says that patches have none if they only touch at a corner.
   - Got: a fifth, from (−0.03, 0, 0) to (0.03, 0, 0), which is in the air above the other two faces. With points at
     random and noise of 0.003, 3 draws of 100 had one.

### Known limits, for the owner to decide
README.md or NOTES.md names each of these. I saw each happen, and nothing in the answer warns of it.
- **A low step vanishes.** A floor of 4 by 2 with a step of 15 mm across its middle is one tilted patch. With a snap
  angle of 0.5 it's one exactly level floor, at a height that neither half has.
- **Snapping moves a shallow crease.** A floor that's tipped by 0.26 degrees meets a ramp of 3 in 100. Snapping the
  floor moved one end of their crease by 18 cm, and added 3% to the ramp's net area.
- **A long floor isn't snapped.** One of 10 m that slopes by 0.14 degrees stays sloped at a snap angle of 0.5. The
  owner has since confirmed that limit.
- **Both sides of a sheet are lost.** Two grids with a spacing of 5 cm, 6 cm apart, are all left over.
- **A railing is a solid wall.** Six bars that are 20 cm apart are one patch of 3 m², with no hole.
- **Small openings are closed.** With points 15 cm apart, a crease runs across a doorway of 90 cm. With points 5 cm
  apart, a hole of 25 cm is missed, and a cube's corner that's broken off to 22 cm is put back.
- **Rounded heights turn a slope into stairs.** A slope of 1 in 10 with points 2 mm apart, and heights rounded to
  8 mm, is seven level patches.

## 2027-01-09, of 6ff32b6
The code is as it was for the review above, so its bugs still stand, and I looked elsewhere. I called `segment` from a
built program, and tried:
- two scans of one face or room put together, from different places or with their lines at different angles
- stray points in windows and doorways, dust, and dense spots on edges and corners
- about 400 solids made of blocks, 8 polyhedra, 13 floor plans, folds, steps, pits, columns and crossing faces
- dome, tilted and walking scanners, dropped returns, and faces whose spacings differ by up to ten times
- the same cloud shuffled, turned, moved far away and rounded, and 42 timings of awkward clouds of up to 410,000 points

Nothing panicked or was slow. Order and placement changed no count of patches, creases, corners or holes.

### Bugs, worst first
The units, options and rule numbers are as in the review above.

Bugs 1 and 2 have since been fixed. Bug 3 remains from about 48 to 55 degrees, and README.md's limits name it.

1. **Two scans that each give a whole face break it up when they're put together.**
   - Input: (x, y, 0) and (x, y + 0.04, 0), for x from 0 to 2 in steps of 0.02, and y from 0 to 2 in steps of 0.2.
   - Right: one patch with a net area of 4.08. Either scan alone gives one patch of 4, and measuring a face more
     densely mustn't break it up (rule 5). No two lines are over eight steps apart, and README.md says that up to
     twenty need no tuning. It does say that a gap of 2.5 spaces parts a face, but not that more lines can make one.
   - Got: **11 patches, with a net area of 0.88 in all.** With 0.05 in place of 0.04, it's one patch with 10 holes and
     a net area of 1.26. With 0.02 or 0.07, it's right.
   - Scans from two places give such lines. I simulated a scanner at (2.2, 1.7, 1.4) and at (4, 2.3, 1.4) in a room of
     6 by 4 by 2.7. It took an upright line every 2 degrees, with a reading every 0.2 degrees from −60 to 90, and
     range noise of 0.002. Each scan gave 6 patches, and the two together gave **18 to 20 in each of five draws**.
   - I also tried the earlier review's still scanner, with a reading every 0.2 degrees, and added a second scan from
     2 cm higher. The room's net area fell from 90 to between 37 and 65, with 81 to 134 holes where it had 2.
2. **Two stray points close a window of 2 m by 1 m.**
   - Input: (x, 0, z), for x from 0 to 4 and z from 0 to 3 in steps of 0.05, without those that are strictly inside
     the window from x = 1 to 3 and z = 1 to 2. Add (1.2, 0, 1.5) and (1.5, 0, 1.5), as dirt on the glass might.
   - Right: one hole, and a net area near the 10 that it has without those two. The window is 40 points by 20, and
     three quarters of it is still empty, with members all along its other sides (rule 13). README.md says that a stray
     point may stretch an outline, but not that it may remove a hole.
   - Got: **no hole, and a net area of 12.** With strays at random in the window, the hole was lost in 22 draws of 200
     with two, and 93 with five. A single one at (1.2, 0, 1.4) closes a window from 1 to 1.8 each way. Ten strays
     in a doorway of 0.9 by 2 took the crease across it in 7 draws of 20.
3. **A solid floor gets false holes where two sets of scan lines cross at a slant.**
   - Input: (x, y, 0), for x from −3.2 to 3.2 in steps of 0.02, and y from −3.2 to 3.2 in steps of 0.2. Add a copy
     that's turned by 45 degrees about the z axis, and keep the points whose x and y are both from −2 to 2.
   - Right: one patch with no hole and a net area of 16. The two sets alone give 16 and 15.8, with no hole, and the
     space between scan lines is none (rule 13). It's right at 30, 60 and 90 degrees.
   - Got: one patch of all 8,228 points, with **190 holes and a net area of 8.2**. With y in steps of 0.4, the net area
     is 2.7. With noise of 0.003, those are 11.3 and 4.9. It happens from about 35 to 50 degrees, and at about 2.

### Known limits, for the owner to decide
README.md names each of these, and the review above doesn't. I saw each happen.
- **Two stray points join two tables.** Take two squares of 1 m that are 60 cm apart, with points 5 cm apart. Strays
  20 cm from each make them one patch, whose boundary adds 0.27 m² of empty air.
- **A stair loses its risers, or nearly everything.** Take eight steps of 17 by 28 cm that are 2 m wide, with noise of
  3 mm and a minimum size of 50. With points 5 cm apart, four risers are lost. At 8 cm, 1,101 of 1,200 are left over.
- **A closer look at a corner adds patches.** Take a cube of 2 m with exact points 5 cm apart, and measure 3 cm of each
  face at one corner every 2 mm. It has 9 patches and 15 creases. With 3,000 points at random within 4 cm of the
  corner, and noise of 3 mm, over half of those were left over in four draws of five.
- **One point that's repeated tilts a floor.** A floor of 4 by 3 had 13,300 points with noise of 3 mm. Adding 100,000
  copies of a point 9 mm above it, as a scanner's missing returns might be, tilted it by about a quarter of a degree
  and left about 2,000 points over.
