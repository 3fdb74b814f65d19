# Notes

## Open questions about the spec
- **Does a press on an unselectable part start a selection?** Here it does, as a margin would, so
  that a drag can begin on a line number or a bullet. A program keeps a button's presses to itself.
- **What does a selection across table rows hold?** Here it's everything between its two ends in
  reading order, as in a paragraph. It's never a rectangle of cells.

## Rules that must always hold
1. What I copy is exactly what's highlighted, in reading order, with only separators added.
2. An unselectable part is never highlighted or copied.
3. A drag that I begin with a double click always includes that whole first word.
4. When I point in a margin, I get the nearest line in that column, and not one in the next column.
5. When I drag a handle, even past the other one, the other end stays put and the selection never
   vanishes.
