# Matching Trace Lengths

Drag copper traces across a circuit board, and watch meanders grow in the free space so that every
signal arrives together. It's a web page with no server, written in Stet. Stet's pages are
experimental, and this one has only been tried in Chromium.

    stet run --watch    # serves it at http://127.0.0.1:8080, and needs Node 22.15 or later
    stet test           # some of the tests need Chromium
    stet prove
    stet release        # writes the site to site/dist

## Using it

- **Pick one of three boards,** and drag a bend. Pull a trace anywhere else to make a new bend, and
  double-click a bend to remove it. The keyboard does all of that too, as "How it works" explains.
- **Enter the limits:** the clearance, the spacing and height of folds, the trace width, the timing
  tolerance and the signal's delay. The meanders follow at once.
- **Read the result** in the table and the waveforms. "Send a signal" plays it in slow motion, and
  the Meanders switch shows the board without them.
- **Export** each trace as lines and arcs, in CSV, SVG or Gerber.

Routes and limits are kept in the browser. Changes to routes can be undone.

## The rules

**Meanders never move a trace's ends.** It's proved that a finished trace is one unbroken run of
lines and arcs between the two points that its board gives it, whatever bends were saved.

**Meanders never break the clearance.** Each fold grows from a straight stretch, which runs from one
turn of its trace to the next, and has an outline round its copper. It's proved that every point of
that outline is at least the clearance away from every part and pad, the board's edge, every other
trace, whatever of its own trace doesn't lie on that stretch, and the folds on any other stretch.
That goes for the routes as they were drawn, with all their bends. Folds on one stretch are joined
at their feet, so there it's proved for the rest of them. This holds because every fold is checked
as it's added, and left out if it fails. Two links are only tested: that a fold's lines and arcs are
inside its outline, and that the lines between folds stay on the drawn route. Those tests allow up
to 5 nanometers for rounding. Others measure the finished copper itself, on generated boards and
limits.

**A meander has a whole number of folds.** It's proved that a trace's arcs are exactly those of its
folds, three for each. A fold is a rise, a crest and a fall, and it's tested that it leaves and
rejoins its trace with no kink. The last bit of length comes from lowering the folds, and never from
part of one.

**A trace without room is reported with its missing length.** It's proved that this figure is the
difference between the trace's finished path and the longest one. Measuring a path, converting to
picoseconds and showing the figures are only tested.

It's also proved that if no clash is reported, the hand-drawn routes keep the clearance from each
other, the edge and every part but their own pads.

**Only tested:** turning the entered limits into nanometers; that the search finds the room that's
there, keeps to the fold spacing and the highest fold, and doesn't overshoot; that a bend which goes
straight on changes no meander; noticing a route that doubles back on itself; the three file
formats; and everything that the page draws and does. The Gerber file is compared with one written
by hand, and hasn't been opened in a board maker's tools.

## How room is found, and what can be missed

A trace gets evenly spaced folds if those are enough. If they aren't, each of its straight stretches
is packed, longest first, with the folds that add the most. So a gap that takes a fold with 0.05 mm
to spare on each side gets one, wherever it lies, and low ripples give way to it. It's only passed
over if the folds in its way add as much.

That isn't the best possible packing, and "no room" can still miss:

- **A tighter gap.** Places and heights are tried about 0.05 mm apart. That can also put a fold
  where it's up to 0.05 mm lower than it could be.
- **Room that other folds took first,** on another trace or another stretch of the same one. Two
  orders of the traces are tried, and folds aren't moved aside afterward.
- **Room for less than a whole place.** Even a low ripple takes as much of its stretch as a full
  fold, and stays a trace width and a clearance from each turn. With the defaults that's 1.2 mm and
  0.55 mm, so a stretch of 2.3 mm gets nothing. No fold goes round a turn, however slight, and room
  under 0.15 mm high doesn't count.
- **A gap whose corners are very near the trace.** It's the fold's outline that has to fit, and that
  cuts straight across the curve at each foot. With the defaults, a gap has to be about 0.1 mm
  wider if its corners are right at the clearance, and no wider once they're 0.06 mm beyond it. The
  effect grows with the fold spacing.

## What was decided

- The traces catch up with the longest route. One that's less than 0.005 mm short counts as matched.
  One that's shorter is always reported, even if its signal is within the tolerance.
- A bend can be dragged anywhere, so that a trace can get to the other side of a part. A route that
  breaks the clearance turns red, and fails the board. It can still be exported, with a warning.
- A bend at which a trace goes exactly straight on makes no difference to any meander, so a fold may
  pass over it. It keeps its handle, but isn't a corner of the finished or exported path.
- If the fold spacing is less than the clearance, the clearance is used.
- Delay is length times one figure. Real meanders are a little faster, since their legs couple.

## The code

site/src/rules/ has no vars or views. Start at layout.stet, which keeps the rules, and shape.stet,
which says what clearance means. rooms.stet, packing.stet and tuner.stet propose the folds. In
site/src/, bench.stet has the state, and the other files are views and input.

The page uses Stet's look, data_table, zoomable, code_view, undo, icons, dialog, tabs, toasts,
tooltips and shortcuts. It leaves out extra/panes, since the board has one shape and a divider would
only add empty space. Bends are dragged without extra/gestures, whose motions move a whole picture.
