# Reviews

## 2027-01-09, of 0d781c4

**No bug was found.** This review looked where the one below didn't.

### What was tried

All but the first was on the built page, in Chromium.

- About 34,000 orders, through a native build of the rules. Many had no gap, no allowances, a nearly flat
  wall or a sheet that only just fits. None stopped with an error or had a join that didn't match. None
  of their 26,600 layouts fell back on plain rows, and the last sheet was always the least used.
- About 4,100 spouts, against geometry that was worked out separately: which are refused, every row of the
  spout's and the hole's offsets, the spill, and the warnings about the mouth and a covered hole. The
  base's offsets were checked too, on 2,000 orders. All agreed.
- 860 changes in a row in one tab, among them half-typed numbers, examples and Undo. Whenever there was a
  plan, the page was the same as a fresh one with that order.
- Storage that's blocked or full, the Back button, editing in the middle of a number, changing the pot
  while it unrolls, a phone 360 pixels wide, and A4 printouts, one with a table of 200 rows.
- A search for slow batches. The five worst took 0.6 to 0.8 s on an idle machine. One took 1.03 s in an
  earlier run. All five were tiny pots with Gap 20.

### For the owner to decide

None of these is counted as a bug. Each starts from a first visit.

1. **A larger sheet can mean more sheets, and half as much copper again.** Ten Kazans take 25 sheets of
   1100 by 520, or 256.26 kg, but 35 sheets of 1100 by 550, or 379.46 kg. The larger sheet gives 3 panels
   in place of 4, and those lie badly on it. That follows SPEC.md's "fewest equal panels", but the page
   doesn't say that one more seam would save ten sheets. Should the smith be able to ask for more panels?
2. **A batch can take more sheets than its parts do.** On 1200 by 600, 5 ewers take 1 sheet, but 10 take
   3. On the page's own sheet, 12 Cezves take 1 but 36 take 4, and 13 ewers take 4 but 26 take 9.
   README.md allows it, since a layout needn't be the fewest. It cost a sheet in 13 of about 1,170 batches
   of the examples. Should a batch never take more than repeating a smaller one would?
3. **A sheet's table can't place a long, low panel exactly.** Its two points are only a wall's height
   apart, so their rounding to 0.1 mm grows toward the panel's ends. Take no spout, and find the capacity
   with height 30, base 350 and mouth 360, on 2000 by 1000. A template that's laid exactly by the table is
   1.7 mm from where it's drawn, and hangs 1.2 mm over the sheet's edge. That was the worst of 350 such
   pans, and the sheet's SVG is right. Should the table give a panel's corners instead?
4. **The page has to be on a web server.** Opening site/dist/index.html from the disk gives only "This page
   doesn't run from a file. Put it on a web server." Does SPEC.md's "no server" ask for that to work?
5. **The advice about a spill can mislead.** Find the capacity with height 60, base 100 and mouth 500, and
   set Above base 30 and Cut angle 0. The spout points down, yet the first advice is to make it longer, and
   at 1000 mm it spills at the same 0.674 L. The picture also draws that spout over the rim that hides it.
6. **The drawing of all the pieces is printed as it's zoomed.** Zoom in on it three times and print, and the
   paper has only an edge of the body there. A sheet's drawing is always printed whole.

## 2027-01-09, of 0cdf0de

**No bug was found.**

### What was tried

All of it was on the built page, in Chromium.

- The cases of the ticket about Snip, and odd text in that field.
- About 3,000 random orders, both everyday ones and ones from across the form's ranges, with up to 100
  pots. Each downloaded panel, its size and the copper's weight were compared with geometry that was
  worked out separately. The 1,900 that had a layout were read back from their sheets' files, for the
  counts, holes, gaps, tables and remnant. Nine panels differed, all round a very small mouth, where
  README.md says that the cut may end before its second mark.
- About 1,800 more, for the compass settings, the body's offsets, whether the spout and its hole meet
  in space, and whether fewer panels would fit at any quarter of a degree.
- 1 to 40 pots or more, of the examples and 79 other shapes. More pots never took fewer sheets.
- Finding each measure in turn, undoing two examples, two tabs, a reload, an order that was kept without
  Snip, one that was cut short, and printing in dark mode.
- The slowest batches took 0.9 s on an idle machine. The largest pot and the smallest took under 0.2 s.

### For the owner to decide

None of these is counted as a bug. Each starts from a first visit.

1. **A snip or a smaller gap can cost a sheet.** The Cezve with Pots 24 takes 2 sheets. With Snip 5 it
   takes 3, so "To buy" goes from 8.96 to 13.44 kg, though the snipped panels would lie just where the
   whole ones did. Likewise, 55 ewers take 17 sheets with Gap 2, and 18 with Gap 1. README.md allows
   this, since a layout needn't be the fewest, but the page doesn't say so. It's rare: these were the
   only two in 2,000 such comparisons.
2. **A large Snip isn't the one that's drawn.** The ticket allows up to 50 mm, but the ewer with Snip 20
   or 50 gets 13.0, and with Seam and Rim both 0 there's no snip at all. That keeps the cut out of the
   finished wall. The page and the printout warn of it, but the SVG doesn't. Should a snip be allowed to
   cut into the wall?
3. **The spout's flange is narrower than Flange at its sides.** It's measured along the spout, as its
   card says, and not square to the root's edge. On the watering can, a Flange of 6 leaves only about
   4 mm to turn out there. Should it be the full width all round?
4. **Only the base's flange is kept clear of the hole.** The ewer with Above base 31 has 6.1 mm of wall
   under its hole, and both the base's flange and the spout's, 6 mm each, have to lie on that. Nothing
   warns that they overlap. You've said that the present warning at the base is enough.
5. **A base that's too large asks for a larger sheet, even if a narrower flange would do.** The ewer with
   Sheet width 170 says that the base "needs a larger one". With Flange 4, it all fits one such sheet.
6. **An example replaces the pot that was typed, and Undo is offered for only 10 seconds.** After that,
   the pot has to be typed again.
