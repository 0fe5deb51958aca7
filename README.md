# Flat Pattern for a Pot

This page is a calculator for a coppersmith. You give it any three of a tapered pot's capacity, height,
base and mouth, and it finds the fourth. It unrolls the pot and its slanted spout into flat patterns,
says how to mark them out and what they weigh, and works out how many sheets to buy for a batch.

## Start it

The page is written in Stet, whose pages are experimental, and it has only been tried in Chromium.
Run this in the project's folder, and then open http://127.0.0.1:8080.

    stet run --watch

To publish it, run `stet release`, and put the files in site/dist on any web host. The page needs no
server of its own, but **it doesn't open straight from the disk.**

## Work an order

Say that a customer wants five ewers of 3 liters, each 190 mm across the base and 110 mm across the
mouth. On a first visit, the page shows a 2 liter ewer in copper 0.8 mm thick, on sheets of 1000 by
500 mm. If you've used it before, open a private window to get the figures below.

1. **Give the measures.** Leave Find set to Height, and type Capacity `3`, Base `190` and Mouth `110`.
   The page finds a height of 165.8 mm.
2. **Heed the warning.** It says that water will run out of the spout at 2.879 L. Type Spout length
   `180`, and the warning goes.
3. **Read the cut list.** One pot takes 961 g of copper. With their allowances, the body is
   554.0 × 241.1 mm, the base is 202.8 mm across, and the spout is 127.7 × 204.7 mm.
4. **Mark out the patterns.** Each piece has a card with its steps. For the body, swing radii of 406.7,
   236.2 and 228.2 mm, and step a chord of 292.9 mm once each way. For the base, swing 95.4 and
   101.4 mm. The spout and its hole each have a table of offsets, which are distances across from a
   center line and up from a baseline.
5. **Buy the sheets.** Type Pots `5`. "Sheets to buy" says 3 sheets, which weigh 10.75 kg, and only
   125 mm of the last one is used. Each sheet has a drawing, and a table that says where to lay your
   templates.
6. **Take it to the bench.** "Print" puts all of that on paper. "Full-size SVG" downloads one pot's
   pieces, and "SVG of sheet 1" downloads that sheet's. Cut the black lines, and scribe the blue ones.

## What's proved, and what's only tested

The *order* is what you type, and the *plan* is the pot and the pieces that are worked out from it. A
piece's *blank* is the outline that's cut, allowances included. A *panel* is the body, or one of the
equal pieces that it's divided into. A *layout* places a batch on its sheets.

A proof covers every order, and a test covers only those that it tries. The proofs stop at the plan and
the layout, and they don't rule out a calculation that stops with an error or never ends. No pot has
been made from these patterns.

### Proved

- Each number of the order comes from its own field, and the plan is for that order's pot, allowances
  and sheet. Its wall goes round the pot, within half the copper's thickness. Choosing another measure
  to find changes no entry but the capacity and the one that was being found.
- The three given measures are unchanged, and a solved length is within 0.06 mm of the exact answer, by
  a formula that agrees with Simpson's rule. An order that a pot of 10 to 2000 mm would fill gets a
  plan, unless it narrows to a mouth that's less than 0.1 mm wider than two rims.
- The lengths that the panels are drawn from add up to the circles of the base and the mouth. No
  allowance changes the hole, or the finished outline of the base or the spout. Nor does it change a
  panel's or the length of a join, unless it changes the number of panels.
- Equal diameters give a true rectangle, whose blank loses at most its two corners at the mouth. That
  blank contains the finished outline, to a millionth of a millimeter. If a solved diameter's exact
  answer is within 0.04 mm of the other, the two come out equal.
- The size of the plan's snip follows [the rule](#snips), going by the program's own test of room. A
  straight panel is cut with the typed snip if that's at most Seam plus Rim, and its marks have
  0.001 mm to spare.
- The count of panels follows [the rule](#panels), going by the program's own search for a place on the
  sheet. So do whether the seam is to blame for a body that doesn't fit, and whether the base or the
  spout is too large.
- A spout that was ordered is fitted, or the plan has a reason why not. A hole is found to be too near
  the mouth just when the wall that's measured over it is narrower than the flange or the rim.
- A tapered body and the base get compass settings just when all their radii are within reach.
- Pots and Gap change nothing in the plan's pot, pieces or weights.
- A batch gets [no layout](#batches) just for the reasons that the rules give. The full-size SVG is
  withheld as they say too, though that proof relies on Stet's experimental model of a page.
- The pieces follow [the rule for a swapped sheet](#batches). So does the count of sheets, unless a
  layout falls back on plain rows.

### Checked on every call

The program checks its own answer for these, and it's proved that no answer skips the check.

- The panel that's placed is the plan's own, only turned and moved, and it lies on the sheet.
- A layout has the right number of pieces and holes, with holes only in panels. Every blank is on its
  sheet, and every pair is measured as at least the gap apart. It takes no more sheets than the
  program's own plain rows, which are checked and used instead if it fails.

### Only tested

- All that the page shows, prints or puts in a file is only tested, including which warnings it lists.
  Tables and files are read back against the drawings, and templates are laid by their rows at any angle.
- Every curved outline is only tested. The tests measure that joined edges match each other and the pot
  to 0.05 mm, that each edge has its allowance, that a flange is its full width to 0.05 mm, that a snip
  takes only its corner, and that a blank contains its finished outline and doesn't cross itself. The
  cut list also shows each join's mismatch.
- The weights, the spill and its advice, the compass's radii and the offsets are compared with answers
  that were worked out by hand. The spout is measured against its order.
- The searches and measures that the proofs go by are compared with slow, plain ones. They decide
  whether a piece fits the sheet, whether seams overlap, whether a tapered panel has room for a snip,
  how much wall is over the hole, and how far apart two pieces are.
- Reading text as a number is only tested, and so are which mouths and spouts are refused, exactly where
  the wall lies in the copper, whether the hole crosses a seam or is covered, and that the pot stays as
  it is when another measure is to be found.
- It's only tested that plain rows are as the rules describe them, that no layout falls back on them,
  that pieces tuck into each other, and that the last sheet is the least used.

The layout's time is only measured by hand. In Chromium, the slowest batches that were found took about
0.9 s to lay out and draw.

## The rules

These add to the brief in SPEC.md, and are here for looking up.

### The order

- Measures are inside ones, in millimeters and liters. The capacity is to the brim, and leaves out the
  spout.
- A point or a comma marks decimals, and neither ever separates thousands. So "1.200" is 1.2.
- A solved length is rounded to 0.1 mm, and the patterns are for that rounded pot. A solved diameter
  that's within 0.05 mm of the other is made equal to it instead.
- Choosing another measure to find keeps the pot as it is, to that 0.1 mm. If the capacity as it's
  written would lead to another pot, it's restated as what this one holds, so 5 may become 5.0046.
  That can't be done for a pot that holds under 0.01 or over 5000 L.
- Snip is from 0 to 50 mm, Pots is a whole number from 1 to 100, and Gap is from 0 to 20 mm.
- The last order is kept in the browser, and each open tab keeps its own. One that was kept without
  Snip, Pots or Gap has 0, 1 and 2.
- An example, and undoing one, leave the sheet's size, the compass, the allowances, Pots and Gap alone.
  Undo is offered for 10 seconds.

### The patterns

- Patterns follow the middle of the sheet's thickness, which keeps its length when it's bent. They
  allow nothing for stretching under the hammer. Arcs are drawn to 0.005 mm, and files round to 0.01 mm.
- The seam allowance goes on both sides of a seam, so the lap is twice as wide. The base and the
  spout's root get a flange, which is as wide as was typed all along its edge, and the mouth gets a rim.
- The body and the base get offsets if a radius is beyond the compass. Their marks are spaced so that a
  straight line between two keeps within 0.25 mm of the arc.
- The weight is that of the pieces as they're cut, less the hole, at 8.96 g/cm³.

### Panels

- A body has the fewest equal panels that fit, even where more would save copper.
- A panel fits if it lies on one sheet at any angle, with its allowances. A nearly flat body whose two
  seam allowances would overlap doesn't fit in one piece.
- Panels run from base to mouth, and there are at most 100. So a body that needs more, or is too tall,
  is said not to fit. The warning gives the size of one panel in a hundred, allowances included. It
  suggests a narrower seam just when the same order would fit with a seam of 0.

### Snips

- Snip takes both corners off each panel's mouth, where a seam's lap runs into the rim, and 0 means none.
  From the blank's corner, one mark is Snip down the side, and the other is Snip along the mouth's
  curve. The cut runs straight between them. Round a very small mouth it may leave the copper before
  the second mark, and ends there.
- The snipped panel is the one that's drawn, downloaded, sized, weighed, fitted to the sheet and laid
  out. So what's snipped off can't overlap the other seam or cover the spout's hole. The finished
  outline, the compass settings, the offsets, the base and the spout don't change.
- **A snip never cuts into the finished body,** and its marks stop short of the base edge and of the
  middle of the mouth. So it can be as large as Seam plus Rim on a straight pot, and about that on a
  tapered one. If there's no room for the typed Snip, the pattern has the largest smaller one that has
  room, in whole tenths, which may be none. The page and the printout warn of that, and the Body card
  gives the snip that's drawn. The field keeps what was typed, and the SVG isn't blocked.

### The spout and its hole

- The cut angle is measured from square to the wall. A flat cut wouldn't seat on a round pot, so the
  spout's root is cut to the wall's true curve.
- The spout and its hole are always marked by offsets, with 13 marks 15° apart, so the smith draws a
  fair curve through them. A straight line between two of the hole's strays 0.2 mm for a bore of 38, but
  3.5 mm for a bore of 300 cut at 65°.
- The spout's flange is measured from the nearest point of its root's edge, so it fills any hollow
  that's tighter than that. It ends in line with the spout's sides, and the seam goes square out from
  there.
- The hole is in the middle of one panel of each pot. If it's wider than that, no panel has it in a
  drawing or a file, and it's marked from its offsets after the panels are joined. If a seam's lap or
  the base's flange will cover part of it, it's still drawn, and the page says to trim that back.
- The page warns if the hole leaves less wall under the mouth than the flange or the rim, whichever is
  wider, since a rim may be folded down. That's the shortest way along the wall to the finished mouth,
  rounded down to 0.1 mm, and exactly enough gets no warning. The warning changes no pattern and
  doesn't block the SVG. At the base, the hole only has to clear the base's flange, and nothing warns
  that the spout's flange overlaps that one.
- The page warns if water would run out of the spout before the pot is full. It suggests a longer spout
  just when the spout's axis points upward. Any other is to be set higher, or cut at a larger angle.

### Drawings and files

- There's no full-size SVG while the spout can't be fitted or the body fits no sheet. A base or a spout
  that's too large for the sheet stays in it, since a larger sheet wouldn't change that piece. The page
  and the printout then ask for a larger sheet, even where narrower allowances would do, and the file
  carries no warning.
- In the picture, the pot hides whatever part of the spout is behind it. The hole is drawn only on the
  outside of the wall, so a wide bowl shows none until it's unrolled.
- On a piece's diagram, a mark's number stands clear of the blank, with a line to its mark if that's
  far. A number that has no room is left out. The hole's are on the wall.
- On a sheet's drawing, a piece's number is as large as the piece has room for. So small pieces on a
  very large sheet have to be zoomed in on, and on paper they're found from the table.
- Every drawing is printed whole, however it's zoomed, and the screen keeps its zoom.

### Batches

- Pots and Gap change no pattern and no count of panels. Only Sheets and "Sheets to buy" are for the
  batch, and everything else is for one pot.
- There's no layout while a piece fits no sheet or the spout can't be fitted. Otherwise, there's none
  for more than 500 pieces.
- Every piece of every pot lies whole on exactly one sheet, at least the gap from every other. That's
  measured between the blanks as they're drawn. Exactly the gap is enough, and a piece may touch the
  sheet's edge. Nothing lies in a spout's hole.
- **The layout isn't always the fewest sheets possible,** and the card says so whenever it takes more
  than one. It goes by the pieces' real shapes, and never takes more sheets than *plain rows* would.
  Those have each kind on sheets of its own, in a grid of its unrounded size in the cut list, a gap
  apart, whichever way round holds more, and at least one to a sheet.
- **Swapping Sheet length and Sheet width never changes Sheets,** the pieces or the count of panels. The
  batch is laid out both along the sheet and across it, and the layout across is used only if it takes
  fewer. The drawings, tables and files show the sheet as it was typed, with "along" following its length.
- The same order always gives the same layout, within a second on a desk computer, since the search
  limits its work by counting steps and not by the clock. The drawings, tables, files and weights all
  describe that one layout. Sheets that are alike, holes included, are shown once.
- The last sheet is the one that's used least far along, and its pieces are gathered at the left. That
  length is rounded up to a millimeter, and may depend on which side of the sheet is its length.
- A sheet's table locates a base's center, a panel's center line at the base edge and the mouth, and a
  spout's at the root and the tip. Those are on the finished outline, from the sheet's lower left corner.
- **A template that's laid by its row is within 0.5 mm of the sheet's SVG,** allowances included. Tenths
  can't ensure that for a piece that reaches about three times its center line's length from an end of
  it. Then every row for that piece gives the two corners of its blank at the base edge or the root, and
  the card says so. Where it's steadier, as for a ring whose corners nearly meet, they give the left
  corner and the middle of the opposite cut edge.
- "To buy" is the whole sheets, and "In the pots" is Copper times Pots. So the offcuts include the
  last sheet's remnant, and what's cut out of the holes. Each weight is rounded by itself, so the
  three may seem not to add up in their last digit.

## The code

Run `stet test` for the tests, some of which use Chromium, and `stet prove` for the proofs.

The code is in site/src. bench.stet has the page's state, words.stet words its figures and warnings, and
views/ has its markup. drawing/ turns a plan into shapes, and calls one pot's pieces side by side a
*spread*. The geometry and its claims are in rules/.

| To follow | Read these, in rules/ |
|-|-|
| One pot | form.stet reads the order, and **plan.stet** makes the plan. It uses pot.stet to solve, panels.stet to divide the body, and spout.stet and flange.stet to fit the spout. piece.stet and snip.stet draw the blanks. |
| What comes from a plan | parts.stet names its parts, weight.stet weighs them, joins.stet measures the joins, and marking.stet gives the compass settings and offsets. warnings.stet finds every warning. promises.stet has the proofs about a whole plan. |
| A batch | **purchase.stet** checks a layout, using clearance.stet for the gaps. nesting.stet proposes it, from search.stet, which fills the sheets, and remnant.stet, which improves the last. They share job.stet, find room with strips.stet, and get plain rows from rows.stet. leeway.stet has the rounding errors that are let pass. |

A file's tests are beside it. They build orders with rules/helpers.tests, drive the page with
helpers.tests and views/sheet_helpers.tests, and read its files with svg_reader.tests.

Some code is written twice on purpose, so that one slip can't change both a rule and its check. Don't
merge outline.stet, `nesting.total`, `is_sound` or `sheets_in_rows` with the code that they judge.

The page uses Stet's look, data_table, zoomable, toasts and icons. It leaves widgets/tabs, since all
the cards should print together, and extra/undo, since the only thing to undo is an example.
