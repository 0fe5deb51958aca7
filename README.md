# Flat Pattern for a Pot

A calculator for a coppersmith. It unrolls a tapered pot and its slanted spout into flat patterns.

Choose which of capacity, height, base and mouth to find, and type the other three, or start from an
example. Add the spout, your sheet, the reach of your compass and your allowances. The page draws the
pot beside its pieces, weighs the copper, and says how to mark out each piece: by compass, or by a
table of offsets if the arc is too large. It warns if water would run out of the spout before the pot
is full. You can print all that, or download the pieces as a full-size SVG, in which black lines are
cut and blue ones scribed. The last order is kept in the browser.

It's written in Stet, whose pages are experimental. It has no server, and has only been tried in Chromium.

    stet run --watch    # serves it at http://127.0.0.1:8080
    stet prove          # proves the claims
    stet test           # runs the tests, some of them in Chromium
    stet release        # writes the site to site/dist

## The rules, and how each is checked

| Rule | Proved | Only tested |
|-|-|-|
| The pot holds what was ordered. | The three given measures are unchanged, and a solved length is within 0.06 mm of the exact answer. | The formula for the volume itself, and which orders are refused. |
| Joined edges match before allowances. | The lengths that the panels are drawn from add up to the circles of the base and the mouth. | That the drawn edges match, to 0.05 mm: body to base, side to side, and the spout's root to its hole. The page also measures both edges of each join, and shows the difference. |
| Equal diameters give a true rectangle. | Every panel then has exactly four corners, with level and upright sides, with or without allowances. | That it's drawn and downloaded that way. |
| A body is divided into the fewest equal panels that fit. | The count is the least, up to 100, for which the search finds a place on the sheet. That the placed outline is inside the sheet is checked on every call. | That the outline is the panel's, and that the search misses no angle, by comparing it with trying every half degree. |
| An arc that's too large gets offsets. | A tapered body and the base get compass settings just when all their radii are within reach. | The settings and the offsets themselves. |

The weights, the spout's shape, the level at which it spills, the way that the form feeds these rules,
and all that the page shows are only tested, mostly against answers that were worked out by hand.
No pot has been made from these patterns.

## What the brief left open

- Measures are inside ones, in millimeters and liters, with a point or a comma for decimals. The
  capacity is to the brim, and leaves out the spout. A solved length is rounded to 0.1 mm, and the
  patterns are for that rounded pot.
- Patterns follow the middle of the sheet's thickness, which keeps its length when it's bent. They
  allow nothing for stretching under the hammer.
- The cut angle is measured from square to the wall. A flat cut wouldn't seat on a round pot, so the
  spout's root is cut to the wall's true curve. The spout and its hole are always marked by offsets.
- The seam allowance goes on both sides of a seam, so the lap is twice as wide. The base and the
  spout's root get a flange, and the mouth a rim.
- A panel fits if it lies on one sheet at any angle, with its allowances. A nearly flat body whose two
  seam allowances would overlap doesn't fit in one piece. Panels run from base to mouth, so a wall
  that's too tall for the sheet is reported, and not divided. The page doesn't nest pieces on a sheet.
- The hole is in the middle of one panel. If it's wider than that, it's left out of the drawing of the
  pieces and the SVG, and is marked from its offsets after the panels are joined.
- The weight is that of the pieces as they're cut, less the hole, at 8.96 g/cm³.

## The code

In site/src, rules/ has the geometry and its claims, and plan.stet there is the place to start.
drawing/ turns a plan into shapes, bench.stet has the state, and views/ has the markup.

The page uses Stet's look, data_table, zoomable, toasts and icons. It leaves widgets/tabs, since all
the cards should print together, and extra/undo, since the only thing to undo is an example.
