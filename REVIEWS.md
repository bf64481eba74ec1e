# Reviews

## 2027-01-09, of b4ced71

### What was tried

- **The built page, in Chromium:** most of the ticket's cases; 200 drags beside pads off the grid,
  against a search of every 0.001 mm; boards from 10 by 10 to 120 by 120 mm, the fullest one, and
  saving and reopening them; files that are empty, cut short, doubled or oddly encoded; badly typed
  limits; Undo and Redo; two tabs; full storage; and a drag, a reload and a new limit during a slow
  search.
- **The rules, through a throwaway caller:** 5,040 generated boards, with no panic. On 4,800, a
  separate script read the CSV back for ends, breaks and lengths, and on 960 for clearance. Adding a
  bend that goes straight on changed no export. For 100 of them the page gave the same CSV, and a
  Gerber file with the same points.
- **Not tried:** other browsers, touch, and the searches that README.md says take minutes.

### Bugs

**1. A trace that leaves the middle of its own square pad at 45 degrees fails the board.** Open
this, with the default limits:

    board 40 22
    pad A 6 6 1 1
    pad A 34 10 1 1
    pad B 6 18 1 1
    pad B 34 18 1 1
    trace A 6,6 10,10 34,10
    trace B 6,18 34,18

- *Right answer:* "The signals arrive together". A goes straight out past its pad's furthest corner
  and never comes back, which is just what README.md allows under "What was decided". It's also the
  usual way to leave a square pad.
- *What it did:* "The routes break the clearance", with "A is too close to A's pad." The segment
  turns red, and Export warns that routes break the clearance.
- Lining up leads her into it. Drag the bend to (12, 10), and the board passes. Drag it from there
  to (10.1, 10): with Alt it stays there and passes, and without Alt it lands at (10, 10) and fails.
- It failed for all ten pad sizes tried, from 0.3 to 2 mm, and in all four diagonal directions. It
  also fails at clearances of 0.1, 0.15, 0.25, 0.4, 0.5 and 1, but passes at 0.2.

**2. Undo forgets all but the last 1,000 steps, and a replaced board goes with them.** This one is
minor. Open the board above, and then the ticket's. Select A's first bend, press Right and Left in
turn 1,001 times in all, and undo as far as it goes.

- *Right answer:* the first board comes back. README.md says that changing a route or opening a file
  can be undone "until the page is reloaded or another tab does either", and gives no other limit.
- *What it did:* Undo was disabled after 1,000 steps, on the ticket's board, with the bend at
  (15.1, 6.65). Nothing says that steps were dropped. Every press of an arrow is a step.

### For the owner to decide

README.md allows each of these, but they could hurt a user. Limits are the defaults unless given.

- **Length that no signal would travel counts, and the board passes.** A's length is its center
  line's, even where that's all one piece of copper. Both of these run beside a straight B of 28 mm,
  which is folded to match, and the page says 0.0 ps.
  - A straight A of 28 mm with 100 bends that zigzag by 0.1 mm is 32.06 mm long, though its trace is
    0.25 mm wide. That's 24 ps, and the tolerance is 2.
  - With `pad A 6 6 6 6` and `trace A 8.9,3.1 6.5,3.1 6.5,6 34,6`, A is 32.80 mm long. Of that,
    7.8 mm is inside the pad.
- **A route that only moves away from its own pad can still be too close to it.** In the board
  above, use `pad A 6 6 0.4 0.4` and `trace A 6,6 6.3,6 10.3,10 34,10`. It fails, though there's no
  shortcut. Unlike bug 1, that follows README.md's rule.
- **"No room" can be said of a trace that has room.** Memory bus passes at fold spacings of 0.47 and
  0.5, but at 0.48 "DQ4 has no room for its last 2.87 mm". And a trace of 28 mm in open space, with
  a kink of 0.001 mm every 2 mm, gets no folds: "A has no room for its last 4.00 mm".
- **The fold spacing only holds along one straight stretch.** With a spacing of 1, a clearance of
  0.1 and a highest fold of 3, take `trace A 5,8 15,8 15,11 5,11` between two chips. The folds on
  one arm come within about 0.1 mm of the other arm and its folds.
- **Undoing an opened file leaves its limits on every board.** Enter a clearance of 0.2, open a file
  with `limit clearance 0.8`, and undo. The 0.2 is gone, and Memory bus now fails.

## 2027-01-09, second review, of e0e1956

The code is the same as above, so those two bugs are still open. This looked where that review
didn't.

### What was tried

- **The built page, in Chromium:** the drags and keys of all seven of the ticket's cases; touch at a
  phone's size, with drags, taps, double taps and pinches; searches of 49 s and 6 minutes (26,000
  and 52,000 folds), and exporting their answers; restarting a long search eight times; zooming,
  resizing, keys, a right click and opening a file during a drag; Undo's keys in a field, in a
  dialog and after the focused bend has gone; sorting the table; decimal commas; names such as
  `constructor`, and control characters in a file.
- **The rules, through a throwaway caller,** with no panic:
  - Over 4,000 buses that the page tunes at once, timed. That found the bug below.
  - Over 500,000 straight traces in open space, at any angle and limits. All caught up.
  - 12,000 rows of parts with one gap, which had 0.05 mm to spare. Each got its fold.
  - Over 200,000 tries at reversing a route, mirroring it or adding a bend that goes straight on.
    None changed the verdict on the routes.
  - 52,000 Gerber and SVG files, measured by a separate script. Each length was within 0.001 mm.
- **Not tried:** other browsers, a real phone, a screen reader, and a board maker's tools.

### Bugs

**1. A close-packed bus freezes the page for 3 to 8 seconds at every change.** Open what this Python
prints. It's 16 traces that are 0.4 mm apart, and none breaks the clearance.

    print("board 120 40\nlimit highest-fold 5")
    for name in "clearance", "fold-spacing", "trace-width":
        print("limit", name, 0.1)
    for i in range(16):
        y = round(27 + i * 0.4, 1)
        zigzag = [f"{6 + n * 1.75},{y + n % 2 * 0.5:.1f}" for n in range(62)]
        print(f"pad D{i} 3 {y} 0.2 0.2\npad D{i} 117 {y} 0.2 0.2")
        print(f"trace D{i} 3,{y}", *(zigzag if i else ["3,2 117,2"]), f"117,{y}")

- *Right answer:* the bare routes at once, with "Finding room for the meanders…", and a page that
  goes on working. README.md says that a search which "could take more than about a second" is done
  in the background.
- *What it did:* it never said that, and stopped answering for 7.5 s on opening the file. It did so
  again for about 8 s at **each step** of dragging D0's bend at (3, 2), at an arrow press, at a new
  tolerance and after a reload. So a bend can't really be dragged. The machine was otherwise idle.
- It doesn't need the zigzag or the finest limits. With no zigzag, the traces 0.45 mm apart, a
  clearance and fold spacing of 0.15 and a trace width of 0.1, each of those took 3 s, or 2.5 s with
  the default highest fold. With all the default limits and 0.75 mm, a step took 0.7 s.

### For the owner to decide

README.md allows or leaves open each of these, but they could hurt a user. Limits are the defaults.

- **Two traces whose pads overlap pass, though they're shorted together.** Here the left pads share
  0.1 mm. The page says "The signals arrive together" and "keeps the clearance", and Export gives no
  warning. Parts may overlap, but she isn't told when they're the pads of different signals.

      board 40 22
      pad A 6 6 2 2
      pad B 6 7.9 2 2
      pad A 34 6 1 1
      pad B 34 7.9 1 1
      trace A 6,6 34,6
      trace B 6,7.9 34,7.9

- **A route can leave its own pad, loop back right across it, and pass.** The pad shorts out the
  loop, so A's signal is 2.4 mm or 14 ps early, but B is folded to match and the page says 0.0 ps.
  "What was decided" allows it, since the pad is long. "The rules" calls coming back to a pad a
  clash, so the two disagree.

      board 40 22
      pad A 6 8 4 0.6
      pad A 34 10 1 1
      pad B 4 18 1 1
      pad B 34 18 1 1
      trace A 4.2,8 4.2,6.8 5.2,6.8 5.2,10 34,10
      trace B 4,18 34,18

- **On a phone, pinching to zoom usually reroutes a trace.** If either finger lands within 20 pixels
  of copper, it drags that and nothing zooms. At 390 pixels wide, that's two thirds of Memory bus.
  Spreading two fingers from (22, 15) and (34, 15) gave DQ2 a new bend, and failed the board. Undo
  takes it back, and the zoom buttons don't have the problem.
