# Flat Pattern for a Pot

A calculator for a coppersmith. It unrolls a tapered pot and its slanted spout into flat patterns.

Choose which of capacity, height, base and mouth to find, and type the other three, or start from an
example. Add the spout, your sheet, the reach of your compass and your allowances. The page draws the
pot beside its pieces, weighs the copper, and says how to mark out each piece: by compass, or by a
table of offsets if the arc is too large. It warns if water would run out of the spout before the pot
is full. You can print all that, or download the pieces as a full-size SVG, in which black lines are
cut and blue ones scribed. The last order is kept in the browser, and each open tab keeps its own.
Give it a Snip, and the body loses its corners at the mouth, where a seam's lap runs into the rim.

Say how many pots you're making, and it lays all their pieces out on your sheets and tells you how many
to buy. Each sheet has a drawing, a table for placing your templates, and a full-size SVG. The layout
isn't always the fewest sheets possible, and the card says so whenever it takes more than one.

It's written in Stet, whose pages are experimental. It has no server, and has only been tried in Chromium.
The site is plain files for any web host. **It doesn't open straight from the disk.**

    stet run --watch    # serves it at http://127.0.0.1:8080
    stet prove          # proves the claims
    stet test           # runs the tests, some of them in Chromium
    stet release        # writes the site to site/dist

## The rules, and how each is checked

The *order* is what's typed, and the *plan* is the pot and the pieces that are worked out from it. A
piece's *blank* is the outline that's cut, allowances included. A *layout* places a batch on its sheets.

The proofs stop at the plan and the layout, so what the page draws, prints or puts in a file is only
tested. So is the shape of every curved outline. Nor do they rule out a calculation that stops with an
error or never ends.

| Rule | Proved | Only tested |
|-|-|-|
| The plan is for what was typed. | Each number of the order comes from its own field. Every plan's pot answers that order, and its wall goes round that pot, within half the copper's thickness. Its panels and its spout are for that wall, with the order's own allowances and sheet. Choosing another measure to find changes no entry but the capacity and the one that was being found. | Reading text as a number, and so that a good form is accepted. That the pot stays as it is when another measure is to be found. Exactly where the wall lies within the copper, and its slant. |
| The pot holds what was ordered. | The three given measures are unchanged, and a solved length is within 0.06 mm of the exact answer. The formula for the volume agrees with Simpson's rule, which is exact for this shape. An order that a pot of 10 to 2000 mm would fill gets a plan, unless it narrows to a mouth that's less than 0.1 mm wider than two rims. | Which of those narrow mouths are refused, and the reason that's given for a refusal. |
| Joined edges match before allowances. | The lengths that the panels are drawn from add up to the circles of the base and the mouth. Changing an allowance leaves the base's and the spout's finished outlines and the hole exactly as they were. The same goes for the panels' outlines and the length of every join, unless it changes the number of panels. | That the drawn edges match each other and the finished pot, to 0.05 mm: body to base, side to side, and the spout's root to its hole. The page also measures each join on the outlines that it draws, and shows the mismatch. |
| A blank contains its finished outline. | It does for a straight panel, to a millionth of a millimeter at a snip. | It does for a tapered panel, snipped or not, the base and the spout, to the 0.005 mm that arcs are drawn to. Each edge gets its own allowance, and no blank that's to be cut crosses itself. |
| A flange is as wide as was typed, all along its edge. | Nothing. | The base's and the spout's cut lines are measured to the nearest point of the finished edge, to 0.05 mm. The spout's is also measured round the sharpest roots, and in the SVG. |
| Equal diameters give a true rectangle. | Every panel's finished outline then has exactly four corners, with level and upright sides. So does its blank if Snip is 0, and otherwise it's that rectangle with at most its two corners at the mouth cut off. If a diameter is solved, and its exact answer is within 0.04 mm of the other, the two come out equal. | That it's drawn and downloaded that way. |
| Each panel is snipped as typed, if there's room. | The plan's snip is the typed one if the program finds room for it. If not, the plan gives a reason, and takes a smaller snip that has room, passing over no whole tenth that has. A straight panel is cut as typed if Snip is at most Seam plus Rim, and its marks stop at least 0.001 mm short of the base edge and the mouth's middle. | On a tapered panel: whether there's room, that it's cut with the plan's snip, and that it loses nothing else. Which reason is given, the step and the warning. That the drawings, files, sizes and weights have that panel. |
| A body is divided into the fewest equal panels that fit. | The count is the least, up to 100, for which the program finds a place on the sheet and no overlap between a panel's two seam allowances. The outline that's placed is the plan's own panel with its allowances and snips, only turned and moved. That it's inside the sheet is checked on every call. | That the search misses no angle, by trying every half degree and sheets that fit exactly. That the panel is on the sheet, to 0.1 mm, at the angle that's printed. That seams are found to overlap just when the blank crosses itself. |
| A piece that can't be cut is pointed out. | The base and the spout are each listed as too large just when that search finds no place for them. A spout that was ordered is fitted, or the plan has a reason why not. The page gives the full-size SVG only if the body fits the sheet, whole or in panels, and any spout is fitted. | The warnings that the page shows, which spouts are refused, that a hole is said to cross the seams just when it's wider than its panel, and to be covered just when a lap or the base's flange lies over it. |
| A narrower seam is suggested for the body just when one would do. | The plan blames the seam just when the search above finds no way to fit the body, but finds one with a seam of 0. | The warning's words, and the size that it gives for a panel. |
| A hole that's too near the mouth is pointed out. | The plan reports a shortfall just when a fitted spout's flange or the rim is wider than the wall that's measured over some point of the hole's outline. Its figures are the least of those measures and the wider allowance. | The measure itself, against the distance on the finished pot. That exactly enough gets no warning. The warning's words and rounding, and that it's shown and printed. |
| A longer spout is suggested for a spill just when it points upward. | Nothing. | The advice, against the height of the finished spout's tip, and on spouts that are exactly level. |
| An arc that's too large gets offsets. | A tapered body and the base get compass settings just when all their radii are within reach. | The formula for those radii, the chord and the offsets, and that the cards use the order's own reach and allowances. |
| Pots and Gap change no pattern. | Two plans whose orders differ only in those have the same pot, count of panels, pieces, hole and weights. | That the page's other figures, the cut list and the full-size SVG stay as they are. |
| Every piece of every pot lies whole on exactly one sheet, at least the gap from every other. | This is checked on every call, and it's proved that no layout skips the check. It asks for the right number of each piece and of holes, holes only in panels, every blank on the sheet, and every pair measured as at least the gap apart. | That measure, against a slow one of every edge, to 0.001 mm. The turning and moving of a blank. That the nested layout, which goes by the pieces' real shapes, passes the check. If it didn't, plain rows would be checked and used instead. |
| No layout takes more sheets than plain rows. | Its count is no more than that of the program's own plain rows. The two are compared on every call. | That those are the plain rows described below. That arcs tuck, tapers go head to tail, small pieces fill the room that's left, and the last sheet is the least used. That the card warns, just when Sheets is over 1, that it may not be the fewest. |
| Swapping the sheet's length and width never changes Sheets. | Both ways have the same pieces and count of panels. Both get a layout, or neither does, for the same reason. Sheets is the same, unless either falls back on plain rows. | That neither ever falls back. That a layout across the sheet has its last sheet gathered at the left, and that a batch that saves no sheet by it keeps its remnant. |
| There's no layout just when there's a reason. | A batch is refused just when the body doesn't fit even in panels, the spout isn't fitted or a piece is listed as too large, or else when it has over 500 pieces. The count that's given is the batch's. | The figure and the card's words. |
| A template that's laid by a sheet's table lies where the SVG has it. | Nothing. | Both outlines of each piece are laid by its row, at any angle and from either point, and compared with the file, to 0.5 mm. That the card names any points but the usual ones. |
| The drawings, tables, files and weights describe one layout. | Nothing. | Each table and each file is read back against its drawing, and the weights are compared with the owner's. That sheets that are alike are shown once. |

The proof about when the SVG is given relies on Stet's experimental model of a page.

The weights, the level at which the spout spills, and all that the page shows are tested against
answers that were worked out by hand. On plans from across the form's ranges, the spout is measured
against its order, and the file, which rounds to 0.01 mm, is read back point for point. That the
marks' numbers are clear of the copper is measured in Chromium. So is which of the pot and its spout
the picture has on top, against lines of sight through the solid shapes. No pot has been made from these
patterns.

The layout's time is only measured, by hand. In Chromium, the slowest batches that were found took about
0.9 s to lay out and draw. The search limits its work by counting steps, and not by the clock.

## Rules that the brief left open

- Measures are inside ones, in millimeters and liters, with a point or a comma for decimals. The
  capacity is to the brim, and leaves out the spout. A solved length is rounded to 0.1 mm, and the
  patterns are for that rounded pot. A solved diameter that's within 0.05 mm of the other is made
  equal to it instead.
- Neither mark ever separates thousands. So "1.200" is 1.2, which is how the page itself writes liters,
  and a smith who means 1200 has to type "1200".
- Choosing another measure to find keeps the pot as it is, to that 0.1 mm. If the capacity as it's
  written would lead to another pot, it's restated as what this one holds, so 5 may become 5.0046.
  That can't be done for a pot that holds under 0.01 or over 5000 L.
- Patterns follow the middle of the sheet's thickness, which keeps its length when it's bent. They
  allow nothing for stretching under the hammer.
- The cut angle is measured from square to the wall. A flat cut wouldn't seat on a round pot, so the
  spout's root is cut to the wall's true curve. The spout and its hole are always marked by offsets.
- The warning of a spill suggests a longer spout just when the spout's axis points upward. One that's
  level or points down is to be set higher, or cut at a larger angle.
- A spout and its hole have 13 marks, 15° apart, at any size, so the smith draws a fair curve through
  them. A straight line between two of the hole's strays 0.2 mm for a bore of 38, but 3.5 mm for a bore
  of 300 cut at 65°. The body's and the base's marks are spaced to keep within 0.25 mm.
- The seam allowance goes on both sides of a seam, so the lap is twice as wide. The base and the
  spout's root get a flange, and the mouth a rim.
- The spout's flange is Flange from the nearest point of its root's edge, so it fills any hollow that's
  tighter than that. It ends in line with the spout's sides, and the seam goes square out from there.
- A panel fits if it lies on one sheet at any angle, with its allowances. A nearly flat body whose two
  seam allowances would overlap doesn't fit in one piece. Panels run from base to mouth, so a wall
  that's too tall for the sheet is reported, and not divided.
- A body has the fewest panels that fit, even where more would save copper.
- A body is divided into 100 panels at most. One that needs more is said not to fit, and the warning
  gives the size of one panel in a hundred, allowances included. It suggests a narrower seam just when
  the same order would fit with a seam of 0.
- The hole is in the middle of one panel. If it's wider than that, it's left out of the drawing of the
  pieces and the SVG, and is marked from its offsets after the panels are joined. If a seam's lap or
  the base's flange will cover part of it, it stays in both, and the page says to trim that back.
- The page warns if the hole leaves less wall under the mouth than the flange or the rim, whichever is
  wider, since a rim may be folded down. That's the shortest way along the wall to the finished mouth,
  and it's shown rounded down to 0.1 mm. Exactly enough gets no warning. The warning changes no pattern
  and doesn't block the SVG. At the base, the hole only has to clear the base's flange, and nothing
  warns that the spout's flange overlaps that one.
- There's no SVG while the spout can't be fitted or the body fits no sheet. A base or a spout that's too
  large for the sheet gets a warning but stays in the SVG, since a larger sheet wouldn't change it.
  That warning asks for a larger sheet, even where narrower allowances would do. It's on the page and
  the printout, and the file itself carries none.
- In the picture of the pot, the pot hides whatever part of the spout is behind it. The hole is drawn
  only on the outside of the wall, so a wide bowl shows none until it's unrolled.
- On the diagrams of the pieces, a mark's number stands clear of the copper, allowance included, with a
  line to its mark if that's far. A number that has no room is left out. The hole's are on the wall.
- Every drawing is printed whole, however it's zoomed, and the screen keeps its zoom.
- An example, and undoing one, leave the sheet's size, the compass, the allowances, Pots and Gap alone.
  Undo is offered for 10 seconds.
- The weight is that of the pieces as they're cut, less the hole, at 8.96 g/cm³.

## Snipping the corners at the mouth

- Snip is an allowance, from 0 to 50 mm, and 0 means none. An order that was kept without it has 0.
- Every panel loses both corners at its mouth. From the corner of the cut outline, one mark is Snip down
  the side, and the other is Snip along the mouth's edge, following its curve. The cut runs straight
  between them. Round a very small mouth it may leave the copper before the second mark, and ends there.
- The snipped panel is the one that's drawn, downloaded, sized, weighed, fitted to the sheet and laid
  out. So what's snipped off can't overlap the other seam or cover the spout's hole. The finished
  outline, the compass settings, the offsets, the base and the spout don't change.
- **A snip never cuts into the finished body,** since that would leave a notch in the pot. So it can be
  as large as Seam and Rim together on a straight pot, and about that on a tapered one. Its marks also
  have to stop short of the base edge and of the middle of the mouth.
- If there's no room for the Snip that was typed, the pattern has the largest smaller one that there is
  room for, in whole tenths of a millimeter, which may be none. The page and the printout warn of that,
  and the Body card's step gives the snip that's drawn. The field keeps what was typed, and the SVG
  isn't blocked.

## Laying out a batch

- Pots is a whole number from 1 to 100, and Gap is from 0 to 20 mm. An order that was kept without them
  has 1 and 2. They change no pattern and no count of panels. Only Sheets and "Sheets to buy" are for
  the batch, and everything else is for one pot.
- Every piece of every pot lies whole on exactly one sheet, with its allowances, at least the gap from
  every other. Exactly the gap is enough, and a piece may touch the sheet's edge. Nothing lies in a
  spout's hole. One panel of each pot has that hole, unless it's wider than a panel. The gap is
  measured between the outlines as they're drawn, which follow an arc to 0.005 mm.
- **The layout isn't always the fewest sheets possible.** It goes by the pieces' real shapes, and never
  takes more sheets than plain rows would. That's each kind on sheets of its own, in a grid of its size
  in the cut list, a gap apart, whichever way round holds more, and at least one to a sheet. The size is
  taken before it's rounded, since a rounded one could leave less than the gap.
- **Swapping Sheet length and Sheet width never changes Sheets.** The batch is laid out both along the
  sheet and across it, and the layout across is used only if it takes fewer. The drawings, tables and
  files always show the sheet as it was typed, with "along" following its length.
- The same order always gives the same layout, within a second on a desk computer. The drawings, tables,
  files and weights all describe that one layout. Sheets that are alike, holes included, are shown once.
- The last sheet is the one that's used least far along, and its pieces are gathered at the left. That
  length is rounded up to a millimeter, and may depend on which side of the sheet is its length.
- A table locates a base's center, a panel's center line at the base edge and the mouth, and a spout's
  at the root and the tip. Those are on the finished outline, from the sheet's lower left corner.
- **A template that's laid by its row is within 0.5 mm of the sheet's SVG,** allowances included. Tenths
  can't ensure that for a piece that reaches about three times its center line's length from an end of
  it. Then every row for that piece gives the two corners of its cut outline at the base edge or the
  root, and the card says so. Where it's steadier, as for a ring whose corners nearly meet, they give the
  left corner and the middle of the opposite cut edge.
- A piece's number is as large as the piece has room for. So small pieces on a very large sheet have to
  be zoomed in on, and on paper, where the whole sheet is printed, they're found from the table.
- "To buy" is the whole sheets, and "In the pots" is Copper times Pots. So the offcuts include the
  last sheet's remnant, and what's cut out of the holes. Each weight is rounded by itself, so the
  three may seem not to add up in their last digit.
- There's no layout while a piece fits no sheet or the spout can't be fitted. Otherwise, there's none
  for more than 500 pieces.

## The code

In site/src, rules/ has the geometry and its claims, and plan.stet there is the place to start.
drawing/ turns a plan into shapes, bench.stet has the state, and views/ has the markup.
rules/snip.stet decides how large a panel's snip is, and piece.stet draws the panel with it.
rules/flange.stet draws the cut line round the spout's root.
rules/outline.stet has the plain geometry that claims and tests judge the outlines by.
drawing/landmarks.stet chooses the points that a sheet's table gives.

For a batch, start at rules/purchase.stet. nesting.stet proposes a layout, using strips.stet to find
room and rows.stet for plain grids, and purchase.stet checks it, using clearance.stet for the gaps.
strips.stet only fills a sheet from the left, so nesting.stet also tries it with its sides swapped.

The page uses Stet's look, data_table, zoomable, toasts and icons. It leaves widgets/tabs, since all
the cards should print together, and extra/undo, since the only thing to undo is an example.
