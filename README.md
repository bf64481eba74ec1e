# Matching Trace Lengths

This is a web page for practicing one job in circuit board layout, which is making signals that
travel side by side arrive together. You drag copper paths round a board's parts, and the page folds
extra length into the shorter ones. It tells you what difference is left, and exports each path as
lines and arcs.

- A **trace** is the copper path that carries one signal. Each of its ends is on a **pad**, the
  patch of copper that a part is soldered to. A longer trace makes its signal later.
- A **meander** is a row of rounded wiggles that makes a trace longer. Each wiggle is a **fold**.
- The **clearance** is the least space that's allowed between a trace and anything else.

The page has no server, and is written in Stet. Stet's pages are experimental, and this one has only
been tried in Chromium.

## Match your first board

You need Stet, and Node 22.15 or later. Run this in the project's folder, and open
http://127.0.0.1:8080.

    stet run --watch

The page comes with three boards, and each has a task written above it. To try one of your own, save
these lines as i2c.txt, click "Open a board" and choose that file.

    # Two lines of an I2C bus
    board 40 22
    task Make SDA as long as SCL.
    limit clearance 0.25
    chip U1 3 10 4 10
    chip U2 37 10 4 10
    capacitor C1 20 7 6 3
    via 20 17 0.8
    pad SCL 6 7 2 0.8
    pad SCL 34 7 2 0.8
    pad SDA 6 13 2 0.8
    pad SDA 34 13 2 0.8
    trace SCL 6.5,7 11,7 14,3 26,3 29,7 33.5,7
    trace SDA 6.5,13 33.5,13

SCL has to go round a capacitor, so it's 4 mm longer than SDA. The page gives SDA two folds, and
says "The signals arrive together". With the other limits at their defaults, the table reads:

| Trace | Routed | Added | Folds | Total | Early by | Result |
|-|-|-|-|-|-|-|
| SCL | 31.00 mm | 0.00 mm | 0 | 31.00 mm | 0.0 ps | Longest |
| SDA | 27.00 mm | 4.00 mm | 2 | 31.00 mm | 0.0 ps | Matched |

1. Switch Meanders off. SDA is now 4.00 mm short, and its signal is 24.0 ps early. A picosecond (ps)
   is a trillionth of a second. "Send a signal" plays the race in slow motion.
2. Switch Meanders on again, and enter 0.2 as the highest fold. The folds are now too low, so the
   page says "SDA has no room for its last 1.59 mm."
3. Enter 0.8 instead. SDA is matched again, with 4 folds.
4. Drag one of the handles on SCL, and SDA's folds change to keep up.
5. Click Export to download the traces as CSV, SVG or Gerber.

## What you can rely on

Stet's prover has shown that these hold on any board, allowing for rounding:

- Meanders never move a trace's ends, and never break the clearance.
- A meander has a whole number of folds, which keep to the height that you entered, and to the
  spacing along any one straight run.
- A trace that's left short is reported with its missing length.
- A board only passes if its signals arrive within the tolerance, and its traces keep the
  clearance from each other, the parts and the edge.

The proofs cover the calculations, and not the page round them. It's only tested that lengths are
measured rightly, that the page finds the room that there is, and that the controls, the pictures
and the exports work. The page can miss a tight gap, and then says that there's no room.
[What's proved and what's tested](#whats-proved-and-whats-tested) has the details.

## The words used below

- A **route** is a trace as you drew it. The **finished** trace is the route with its folds.
- A **bend** is a point of a route that you can move. A **turn** is a bend at which the route
  doesn't go exactly straight on.
- A **segment** runs from one bend or end to the next. A **stretch** runs from one turn or end to
  the next, so it may take in several segments.
- A fold has a **rise**, a **crest** and a **fall**, and a tall one has two straight **legs**
  between those. A **ripple** is a low fold.
- A **clash** is a place where a route or a pad is too close to something.

## Working on a board

Drag a bend to move it, pull a trace anywhere else to make a new bend, and double-click a bend to
remove it. The keyboard does all of that too, as "How it works" explains on the page. A bend can be
dragged anywhere, so that a trace can get to the other side of a part.

**The view** can be zoomed in to work closely. When Tab reaches a bend, or one is added or nudged,
the view pans just far enough to show its whole handle. The pointer never pans it by pressing or
dragging a bend. A bend that the mouse is holding still follows it, if the view is zoomed meanwhile.

**Two fingers** on the board zoom and pan, wherever each lands. The second abandons the first one's
drag, which leaves the route as it was and nothing to undo. Nothing is dragged until all of the
fingers have lifted.

**The limits** are the clearance, the spacing and height of folds, the trace width, the timing
tolerance and the signal's delay. The meanders follow as you enter them. Limits are kept to three
decimals. The clearance and the fold spacing are rounded up, and the highest fold and the tolerance
down. If the fold spacing is less than the clearance, the clearance is used.

**Your work is kept** in the browser, and shared by its tabs. That's the routes, the limits, your
own board and which board is open. The Meanders switch is on again after a reload.

**Undo** takes back a change to a route or the opening of a file, until the page is reloaded or
another tab does either. It keeps the last 1,000 steps. Undo and Redo open the board that they
change.

### Where a bend goes

A bend's neighbors are the bends or ends on either side of it. It lines up with one if the segment
between them is exactly level, upright or at 45 degrees.

**A drag** starts from the point of the board's 0.1 mm grid that's nearest to where you've dragged
the bend, and looks up to 0.2 mm from there, across and down, within the board. The bend lines up
with both neighbors if it can, or else with one, as near to that grid point as it can. Of two places
as near, it takes the one further left, and then the higher. If it can't line up, or you hold Alt,
it goes on the grid point. No other bend moves. Pulling a new bend from a segment is a drag too.

Where both neighbors are on the grid, only grid points are tried, and the 0.2 mm is counted from
where you've dragged the bend even if that's off the board.

**Arrows** move a bend by exactly 0.1 mm, or 1 mm with Shift, and stop at the board's edge.

**"Add a bend" and Enter** put the bend on the grid point that's exactly on the segment, between its
ends, and nearest to its middle. A level, upright or 45 degree segment that has no such point gets
the bend on it all the same, as near to its middle as it can be. Of two places as near, it's the
first from the trace's start. The table and the exports stay as they were. On any other segment, the
bend goes on the grid point that's nearest to the middle, which kinks the trace a little.

**A bend goes on a whole 0.001 mm,** since a saved file has three decimals and has to open again. So
where the two neighbors' diagonals cross halfway between two such places, the bend can't line up
with both there. A segment that's 0.001 mm across or less gets its new bend on its start.

## How a board is judged

### Lengths and timing

The traces catch up with the longest route. One that's less than 0.005 mm short counts as matched.
One that's shorter is always reported, even if its signal is within the tolerance.

A trace's length is its center line's, inside a pad too, and its delay is that length times one
figure. Real meanders are a little faster, since their legs couple, and so is a zigzag that's drawn
smaller than the trace is wide.

A bend that isn't a turn makes no difference to any meander, so a fold may pass over it. It keeps
its handle, but isn't a corner of the finished or exported path.

### Clashes

A board with a clash fails, under the heading "The routes break the clearance", and what clashes
turns red. It still opens, saves and gets its meanders, and it can be exported, with a warning.
There are four kinds.

**A route is too close to something else** if it's closer than the clearance to another route, the
board's edge or any part but its own pads.

**A route is too close to itself** where two places on it are within the clearance, and the way
straight across is under half the way along. So a corner under 60 degrees is a clash, however short
its arms. Such a route gives its signal a shortcut, so its timing would be wrong.

**A route is too close to its own pad** if the pad could short out some of its length. Its center
line is followed from the end that's on the pad, and it clashes just if either of these holds:

- It gets nearer to the pad anywhere that its copper is closer to the pad than the clearance.
  Keeping the same distance isn't getting nearer.
- Its copper still overlaps the pad once it has run the distance from the end to the pad's furthest
  corner, plus half the trace width and the clearance. With the defaults and a given board's pads,
  that's 1.88 mm. Copper that only meets the pad's edge doesn't overlap it.

**Pads of different traces are too close** if they're closer than the clearance. Exactly the
clearance is enough. Both pads are marked, and the findings say "A's pad is too close to B's pad.",
once for each pair of traces, in the order of their `trace` lines.

## How room is found

First, a trace gets evenly spaced folds if those are enough. If they aren't, each of its stretches
is packed, longest first, with the folds that add the most. So a gap that takes a fold with 0.05 mm
to spare on each side gets one, wherever it lies, and low ripples give way to it. It's only passed
over if the folds in its way add as much.

Once every trace has had its turn, the board is tidied. If the highest of the gaps that packing
finds along a whole trace would match it with half as many folds or fewer, it gets those instead.
Otherwise its folds stay as they are. The gaps are looked for among the other traces' folds, so
tidying takes no room from them, and a trace that's still short gets another try at the room that
the ripples left. The result may not be the fewest folds possible.

That isn't the best possible packing, and "no room" can still miss:

- **A tighter gap.** Places and heights are tried about 0.05 mm apart. That can also put a fold
  where it's up to 0.05 mm lower than it could be. A tighter gap is found only by luck, so Memory
  bus fails at a fold spacing of 0.48 or 0.49, and passes at 0.5.
- **Room that other folds took first,** on another trace or another stretch of the same one. Two
  orders of the traces are tried, and folds aren't moved aside to make room.
- **Room for less than a whole place.** Even a low ripple takes as much of its stretch as a full
  fold, and stays a trace width and a clearance from each turn. With the defaults that's 1.2 mm and
  0.55 mm, so a stretch of 2.3 mm gets nothing. No fold goes round a turn, however slight, and room
  under 0.15 mm high doesn't count.
- **A gap whose corners are very near the trace.** It's the fold's outline that has to fit, and that
  cuts straight across the curve at each foot. With the defaults, a gap has to be about 0.1 mm
  wider if its corners are right at the clearance, and no wider once they're 0.06 mm beyond it. The
  effect grows with the fold spacing.

## Files

"Open a board" reads a plain text file like the example above, and shows it under a fourth button,
"My board". It replaces any earlier one. Undo brings that back with its routes, though not the
limits, and "Start this board over" returns to the file's routes. Opening leaves the Meanders switch
as it is.

"Save this board" works on all four boards. It writes the board, its task, the routes without
meanders and all six limits, and only refuses a trace with over 100 bends.

Export writes the finished traces as lines and arcs. In SVG, a crest is written as two arcs if a
viewer would flatten it as one.

### The format of a board

There's one item on each line, in any order, with spaces between its fields. Blank lines and lines
that begin with # are skipped. Places are in mm from the top left corner, and X Y is a part's
middle. Numbers have three decimals at most.

| Item | Rules |
|-|-|
| `board WIDTH HEIGHT` | Exactly once. Each side is 10 to 120 mm. |
| `task TEXT` | Once at most, and up to 120 characters. |
| `chip NAME X Y WIDTH HEIGHT` | Likewise `capacitor`, `crystal` and `coil`. |
| `via X Y DIAMETER` | Likewise `hole`. |
| `pad TRACE X Y WIDTH HEIGHT` | Each trace has exactly two, which don't touch. Findings say "SDA's pad". |
| `trace NAME X,Y X,Y …` | Its start, up to 100 bends, and its end. One end is in each pad, or on its edge. There are 2 to 16 traces, listed in the file's order. |
| `limit NAME NUMBER` | Once at most for each of `clearance` (0.1 to 1), `fold-spacing` (0.1 to 2), `highest-fold` (0.2 to 5), `trace-width` (0.1 to 0.6), `tolerance` (0.1 to 50) and `delay` (3.3 to 12). Opening sets those, and leaves the others. |

A name is 1 to 12 of A–Z, a–z, 0–9, `_`, `+` and `-`, and begins with a letter. No two traces share
one. There are 300 parts at most, counting pads, and no size is under 0.1 mm. Everything lies within
the board. Parts may overlap.

The file is UTF-8, with or without a byte order mark or Windows line ends. Tabs count as spaces, a
line may be indented, and a number has no exponent. Places off the 0.1 mm grid are kept exactly, and
a bend can line up with them.

Any other file is refused, with a message that says what's wrong and on which line, and nothing
changes.

### Where the names go

On your own board, handles and names stay the same size on the screen, whatever the board's size,
and it can be zoomed in as closely as the others.

Where ends are too close for their names, the names spread out, each with a line to its end. The
names of a row or column of pads keep the order of those pads, and a row's may be turned to read
upward. Where there's room, their lines neither cross nor run behind another name, and no name lies
over a route. Names stay still during a drag, and move aside when it's let go. Where there isn't
room, these give way in turn:

1. A name lies over a route, rather than go more than about 20 names' heights away. It may lie over
   a meander or a part in any case.
2. Lines cross, or run behind a name.
3. All the names shrink, to 70% at the least.
4. The order gives way last, and only so that no name hides another name or an end. That takes
   something like a grid of pads, or more names in one line than the frame has room for.

Each row or column takes its room in turn, from the fullest, and isn't moved for a later one. So a
tight corner can be worse than it had to be. A short trace's tag goes just past its name if the
names are stacked, or else near its end. It's left out if it would cover a name or tangle a line.

## How long it takes

These are from Chromium, on a small virtual machine with no GPU. The first three boards are 120 by
120 mm, with 16 traces of 100 bends each and 300 parts.

| Board | Opens in | A step of a drag | Meanders |
|-|-|-|-|
| Tidy routes | 0.4 s | 0.1 to 0.15 s | Follow the drag |
| Routes in a knot, with 4,400 findings | 0.8 s | 0.5 s | Follow the drag |
| Routes scribbled across the whole board | 0.3 s | 0.2 s | 11 s later |
| A close-packed bus of 16 traces, with 3,000 folds | 0.6 s | Under 0.05 s | 3 s later |
| The same in zigzags of 62 bends, at the finest limits | 0.6 s | 0.1 s | 9 s later |
| Rows that take 4,000 folds | 0.1 s | Under 0.05 s | 1.5 s later |
| Rows that take 25,000 folds | 0.1 s | Under 0.05 s | 35 to 50 s later |
| Rows that take 80,000 folds, at the finest limits | 0.1 s | 0.05 s | 13 minutes later |

If the search could take more than about a second, it's done in the background, and starts again
after each change or reload. Until it's done, the page shows the bare routes and says "Finding room
for the meanders…". Everything but exporting works meanwhile, and the answer is the same.

The page counts a search's work as it goes, and hands it over once that's too much. A board that's
newly opened or reloaded, or has a new limit, gets a first try of about half a second. If that isn't
enough, its searches stay in the background until one of them turns out to be quick, and then the
meanders follow the drag again. These limits are left:

- The work is counted and not timed, so a slower device, such as a phone, is held for longer.
- The bare routes alone can send a board with thousands of places for folds to the background, even
  if its search would have been quick.
- The given boards never use the background. They take under 0.1 s, even at the finest limits, but
  about a second at those if every trace is scribbled across the board in 30 bends.

## What's proved and what's tested

The proofs hold for any board, your own too. These limits apply to all of them:

- **They cover the calculations, and not the page round them.** It's only tested that the pointer,
  the keys and the limits you type reach those calculations, that your changes are kept, and that
  the results are drawn and exported rightly. The Gerber file hasn't been opened in a board maker's
  tools. No proof says that the page never stops with an error.
- **They take the board as it's given to them.** It's only tested that its parts and edges are where
  they should be.
- **They take lengths as measured.** Measuring a trace, and the figures in picoseconds, are only
  tested.
- **Most rules about folds are checked as each fold is added,** and a fold that fails is left out.
  It's only tested that good folds pass.
- **They allow for rounding,** of up to 0.00002 mm on a clearance, or on a fold's place, height or
  spacing.

**Meanders never move a trace's ends.** It's proved that a finished trace is one unbroken run of
lines and arcs between the two points that its board gives it, whatever bends were saved. It follows
its route forward, through every turn, and only leaves it in a fold.

**Meanders never break the clearance.** It's proved that all the copper they add is at least the
clearance away from every part and pad, the board's edge and every other finished trace. On its own
trace, a fold keeps the clearance from the other stretches and their folds.

**Folds keep to the entered limits.** It's proved that a fold's center line is never further from
its stretch than the highest fold. A fold's two legs are at least the fold spacing and the clearance
apart, and so are the legs and crests of any two folds on one stretch. Folds on different stretches
only keep the clearance, which may be less than the fold spacing.

**A meander has a whole number of folds.** It's proved that a trace has three arcs for each fold
that's counted, and no others. They're its rise, its crest and its fall. The last bit of length
comes from lowering the folds. It's only tested that a fold has no kink, and that a bend which goes
straight on changes no meander.

**A trace without room is reported with its missing length.** It's proved that the findings list
just those traces that are 0.005 mm or more shorter than the longest, each with the difference. They
also list every clash that was found, and only say that all is well if there's nothing else to say.

**A board only passes if its copper is clear and its signals are in time.** It's proved that it
passes just when no clash is found and every signal is within the tolerance of the last. On a board
that passes, these are proved too:

- All of the finished copper keeps the clearance from the other traces, the edge and every part but
  its own pads.
- Each trace's pads keep the clearance from every other trace's.
- No segment gets nearer to its own pad than it starts, going away from that pad's end, unless its
  copper keeps the clearance. So neither its center line nor its copper can leave the pad and
  return.

It's only tested that a route which doubles back on itself, or winds about without leaving its own
pad, is found to be a clash. It's also only tested that a board which fails has a real clash, that
pads at exactly the clearance pass, and that the right two are named and marked.

**A trace catches up if it has room, and doesn't overshoot.** Catching up is only tested, and
"How room is found" says what can be missed. Two smaller rules are checked on every call:

- No trace is more than 0.003 mm longer than the longest route. If one were, the page would stop
  with an error.
- No trace is left over 0.15 mm short while one of its stretches has no fold and would take the
  lowest one in its middle. Working out where that fold goes, and whether the stretch is long enough
  for it, is only tested.

**Neatness never costs length.** Swapping ripples for a few tall folds leaves no trace shorter,
unless it's still within 0.001 mm of the longest route. If every signal was in time, they still are.
That's checked on every call, and the ripples stay if the check fails. It's only tested that ripples
are swapped when they should be, and that other folds stay as they were.

**Only a sound file is opened.** It's proved that a refused file is never opened, and that an opened
one has two traces or more, each of which stays on the board and runs from one of its two pads to
the other. Saving refuses just when a trace has over 100 bends. It's only tested that a file is read
as its lines say, that the format's other rules are kept, that a saved file opens as the board was,
and that no file holds the page up.

**Your board and the three given ones keep their routes apart.** It's proved that opening a file,
rerouting your board or starting it over changes no route on a given board. Rerouting a given one,
or starting it over, doesn't change yours.

**A bend that has lined up is exactly on its line, and no other has moved.** It's proved that each
step of a drag changes nothing of the trace but the bend that you're holding. That bend is on the
board, on a whole 0.001 mm, and either on the grid or exactly in line with a neighbor. It's only
tested that a drag starts from the route that's shown, and that letting go keeps the new route and
leaves the other traces alone.

**A bend lines up as near as it can.** If a neighbor is off the grid, it's proved that lining up
picks the best whole 0.001 mm within 0.2 mm of the starting grid point, across and down. The best
lines up with the most neighbors, and then is the nearest. The rest is only tested: telling whether
a place is on the grid, finding the starting point, moving the bend to the place that was picked,
ties, and which grid point is picked when both neighbors are on the grid.

**Adding a bend never kinks a level, upright or 45 degree segment.** It's proved that the new bend
is exactly on such a segment, that the other bends stay as they were, and that it's on a whole
0.001 mm if the segment's start is. Which place it takes is only tested.

**An arrow moves a bend by exactly its step, or else to the board's edge.** That's proved for any
step. It's only tested that each key has the right step and direction.

**Zooming never changes a route.** That's only tested, with touch that Chromium emulates.

**Where the names and tags go** is only tested, and so is which searches go to the background.

## The code

    stet test       # some of the tests need Chromium
    stet prove
    stet release    # writes the site to site/dist

site/src/rules/ has the calculations and their claims, with no vars or views. Start at layout.stet
and review.stet. A reader can skip the _lemmas files, which hold steps of proofs.

| In site/src/rules/ | What's there |
|-|-|
| board, limits, exercises, design | A board and its routes, the six limits, the three given boards, and the work that's kept. |
| layout, stretch, fold, path | The rules for folds. A fold only gets into a `Layout` if it keeps them. |
| review, timing | The verdict and the findings, and the lengths that they go by. |
| clashes, own_pad, shortcut | The checks on routes and pads. |
| shape, copper | What clearance means, and what that comes to for the finished copper. |
| point, offset, exact, enclosure | The geometry under those. |
| tuner | The way in to finding meanders. It runs search, backstop and tidying in turn. |
| search, rooms, packing, sliding | Finding room, and proposing folds. |
| backstop, tidying | Checking the search's answer, and swapping ripples for tall folds. |
| effort | Guessing and counting a search's work, to say whether it's slow. |
| drag | Taking hold of a trace, and lining a bend up. |
| board_file, formats, svg | Reading and writing a board, and the exports. |
| labels/, marks | Placing names and tags on your own board, and their sizes. Start at labels/names.stet. |

| In site/src/ | What's there |
|-|-|
| bench, history | The work that's kept in the browser, and Undo. |
| hand, bends | The selection and the drag, and the changes to a selected bend. |
| tuning | Whether the meanders are found at once or by a worker, and the figures that follow. |
| pointer, fingers, keyboard, commands | What a press, a move, a lift, a key or a tool's button does. |
| app, frame, board_view | The page, the frame that zooms, and the board's layers and its pointer handlers. |
| parts, handles, given_labels, own_labels, tag, motion | What's drawn on the board, and its animations. |
| report, scope, limits_panel, words | The verdict, the table, the waveforms and the limits' fields. |
| file_buttons, export_dialog, help_dialog | Opening, saving, exporting and "How it works". |

A module's tests are in the .tests file beside it. Four such files only have helpers: steps.tests
works the page, and in rules/, files.tests makes board files, sketches.tests makes boards, and
slow_geometry.tests measures copper without the code that it checks.

The page uses Stet's look, data_table, zoomable, code_view, undo, uploads, icons, dialog, tabs,
toasts, tooltips and shortcuts. It leaves out extra/panes, since the board is fitted to its frame
and a divider would only add empty space. Bends are dragged without extra/gestures, whose motions
move a whole picture. That only follows a pinch that begins on copper.
