# Reviews

## 2027-01-09, of 0cdf0de

**No bug was found.**

### What was tried

All of it was on the built page, in Chromium.

- The cases of the ticket about Snip, and odd text in that field.
- About 3,000 random orders, both everyday ones and ones from across the form's ranges, with up to 100
  pots. Each downloaded panel, its size and the copper's weight were compared with geometry that was
  worked out separately. The 1,900 that had a layout were read back from their sheets' files, for the
  counts, holes, gaps, tables and remnant. Nine panels differed, all round a very small mouth, where
  README.md says that the cut may end before its second mark.
- About 1,800 more, for the compass settings, the body's offsets, whether the spout and its hole meet
  in space, and whether fewer panels would fit at any quarter of a degree.
- 1 to 40 pots or more, of the examples and 79 other shapes. More pots never took fewer sheets.
- Finding each measure in turn, undoing two examples, two tabs, a reload, an order that was kept without
  Snip, one that was cut short, and printing in dark mode.
- The slowest batches took 0.9 s on an idle machine. The largest pot and the smallest took under 0.2 s.

### For the owner to decide

None of these is counted as a bug. Each starts from a first visit.

1. **A snip or a smaller gap can cost a sheet.** The Cezve with Pots 24 takes 2 sheets. With Snip 5 it
   takes 3, so "To buy" goes from 8.96 to 13.44 kg, though the snipped panels would lie just where the
   whole ones did. Likewise, 55 ewers take 17 sheets with Gap 2, and 18 with Gap 1. README.md allows
   this, since a layout needn't be the fewest, but the page doesn't say so. It's rare: these were the
   only two in 2,000 such comparisons.
2. **A large Snip isn't the one that's drawn.** The ticket allows up to 50 mm, but the ewer with Snip 20
   or 50 gets 13.0, and with Seam and Rim both 0 there's no snip at all. That keeps the cut out of the
   finished wall. The page and the printout warn of it, but the SVG doesn't. Should a snip be allowed to
   cut into the wall?
3. **The spout's flange is narrower than Flange at its sides.** It's measured along the spout, as its
   card says, and not square to the root's edge. On the watering can, a Flange of 6 leaves only about
   4 mm to turn out there. Should it be the full width all round?
4. **Only the base's flange is kept clear of the hole.** The ewer with Above base 31 has 6.1 mm of wall
   under its hole, and both the base's flange and the spout's, 6 mm each, have to lie on that. Nothing
   warns that they overlap. You've said that the present warning at the base is enough.
5. **A base that's too large asks for a larger sheet, even if a narrower flange would do.** The ewer with
   Sheet width 170 says that the base "needs a larger one". With Flange 4, it all fits one such sheet.
6. **An example replaces the pot that was typed, and Undo is offered for only 10 seconds.** After that,
   the pot has to be typed again.
