# Reviews

## 2027-01-09, of b4ced71

### What was tried

- **The built page, in Chromium:** most of the ticket's cases; 200 drags beside pads off the grid,
  against a search of every 0.001 mm; boards from 10 by 10 to 120 by 120 mm, the fullest one, and
  saving and reopening them; files that are empty, cut short, doubled or oddly encoded; badly typed
  limits; Undo and Redo; two tabs; full storage; and a drag, a reload and a new limit during a slow
  search.
- **The rules, through a throwaway caller:** 5,040 generated boards, with no panic. On 4,800, a
  separate script read the CSV back for ends, breaks and lengths, and on 960 for clearance. Adding a
  bend that goes straight on changed no export. For 100 of them the page gave the same CSV, and a
  Gerber file with the same points.
- **Not tried:** other browsers, touch, and the searches that README.md says take minutes.

### Bugs

**1. A trace that leaves the middle of its own square pad at 45 degrees fails the board.** Open
this, with the default limits:

    board 40 22
    pad A 6 6 1 1
    pad A 34 10 1 1
    pad B 6 18 1 1
    pad B 34 18 1 1
    trace A 6,6 10,10 34,10
    trace B 6,18 34,18

- *Right answer:* "The signals arrive together". A goes straight out past its pad's furthest corner
  and never comes back, which is just what README.md allows under "What was decided". It's also the
  usual way to leave a square pad.
- *What it did:* "The routes break the clearance", with "A is too close to A's pad." The segment
  turns red, and Export warns that routes break the clearance.
- Lining up leads her into it. Drag the bend to (12, 10), and the board passes. Drag it from there
  to (10.1, 10): with Alt it stays there and passes, and without Alt it lands at (10, 10) and fails.
- It failed for all ten pad sizes tried, from 0.3 to 2 mm, and in all four diagonal directions. It
  also fails at clearances of 0.1, 0.15, 0.25, 0.4, 0.5 and 1, but passes at 0.2.

**2. Undo forgets all but the last 1,000 steps, and a replaced board goes with them.** This one is
minor. Open the board above, and then the ticket's. Select A's first bend, press Right and Left in
turn 1,001 times in all, and undo as far as it goes.

- *Right answer:* the first board comes back. README.md says that changing a route or opening a file
  can be undone "until the page is reloaded or another tab does either", and gives no other limit.
- *What it did:* Undo was disabled after 1,000 steps, on the ticket's board, with the bend at
  (15.1, 6.65). Nothing says that steps were dropped. Every press of an arrow is a step.

### For the owner to decide

README.md allows each of these, but they could hurt a user. Limits are the defaults unless given.

- **Length that no signal would travel counts, and the board passes.** A's length is its center
  line's, even where that's all one piece of copper. Both of these run beside a straight B of 28 mm,
  which is folded to match, and the page says 0.0 ps.
  - A straight A of 28 mm with 100 bends that zigzag by 0.1 mm is 32.06 mm long, though its trace is
    0.25 mm wide. That's 24 ps, and the tolerance is 2.
  - With `pad A 6 6 6 6` and `trace A 8.9,3.1 6.5,3.1 6.5,6 34,6`, A is 32.80 mm long. Of that,
    7.8 mm is inside the pad.
- **A route that only moves away from its own pad can still be too close to it.** In the board
  above, use `pad A 6 6 0.4 0.4` and `trace A 6,6 6.3,6 10.3,10 34,10`. It fails, though there's no
  shortcut. Unlike bug 1, that follows README.md's rule.
- **"No room" can be said of a trace that has room.** Memory bus passes at fold spacings of 0.47 and
  0.5, but at 0.48 "DQ4 has no room for its last 2.87 mm". And a trace of 28 mm in open space, with
  a kink of 0.001 mm every 2 mm, gets no folds: "A has no room for its last 4.00 mm".
- **The fold spacing only holds along one straight stretch.** With a spacing of 1, a clearance of
  0.1 and a highest fold of 3, take `trace A 5,8 15,8 15,11 5,11` between two chips. The folds on
  one arm come within about 0.1 mm of the other arm and its folds.
- **Undoing an opened file leaves its limits on every board.** Enter a clearance of 0.2, open a file
  with `limit clearance 0.8`, and undo. The 0.2 is gone, and Memory bus now fails.
