# Notes

## Rules that must always hold
1. What I copy is exactly what's highlighted, in reading order, with only separators added.
2. An unselectable part is never highlighted or copied.
3. A drag that I begin with a double click always includes that whole first word.
4. When I point in a margin, I get the nearest line in that column, and not one in the next column.
   But a column with nothing to select never takes a pointer from one of its set that has something.
5. When I drag a handle, even past the other one, the other end stays put and the selection never
   vanishes.
6. A press that stays in one place selects no more than the word or paragraph that it began on.
7. When only the wraps move, what I copy stays the same, but for a dropped space or the rest of a
   ligature at either end.
8. When I point beside a row of a table, I get a cell of that row.
9. A step never moves the free end against its direction, and with Shift it never moves the fixed
   end.
10. If I repeat any step but the one to a line's edge, I reach that edge of the document.
11. No click, step or setting parts a letter from its accents, even if each has its own rectangle.
12. When I point far below the text, I get the very end of my column's text, and far above, its very
    start. I never stop partway along a line, or go on into the next column. If that place is
    between a letter and its accent, I get the one after the accent, even on a flick up.
13. Touching a handle without moving it never changes the ends, the caret or what a later
    Shift-click selects.

README.md's limits qualify rules 2, 4, 7 and 11. Rules 5 to 7 allow an end that a new layout puts
inside one character to move out of it, as below.

## Other rules

### What a pointer picks
- A press on an unselectable part starts a selection as a margin would, so a drag can begin on a
  line number or a bullet. A program keeps a button's presses to itself.
- A pointer gets the line, table or set of columns that's nearest in height. A table or a set is as
  near as its frames are, however little of them its text fills. A blank line needs a `rect` to be
  pointed at.
- The gutter between two columns belongs to the nearer. A column with no lines is its neighbors'
  margin, and so is one with nothing to select if another of its set has something. Its frame then
  doesn't count.
- A pointer that's outside every cell of a table gets the row that's nearest in height, however
  short that is, and then that row's nearest cell. A row with no cells doesn't count.
- A cell that spans rows belongs to each of them, but doesn't make them taller. A row whose cells
  all span has the room that the rows above and below it leave.
- An edge that two lines, rows, cells or characters share belongs to the lower or right one, except
  for some line steps. Where one line or column lies inside another, a pointer on both gets the
  inner one.
- A click goes to the nearer side of a letter and all its accents. A pointer on the first half of an
  accent that has wrapped picks the place before its letter, on the line above. One in the margin
  beside it gets the place after the accent.
- A pointer is far if it's more than `edge_slop` (16) below the lowest line or cell, or above the
  highest, and up to there it picks by its own x. Blank lines, lines of unselectable characters and
  empty cells are measured, even in a margin column, but unselectable blocks and a column's spare
  room aren't. For a handle, what counts is the point that the finger steers.
- A far pointer's column is the innermost one around its nearest line that has something to select,
  or else the whole text. A table's cells aren't columns. It passes any blank lines and other cells
  to the last or first character, and more clicks or a long press take that character's word or
  paragraph, even if that's a full stop or spaces.

### Words and paragraphs
- A word is a run of letters, digits and underscores, with any marks on them. It keeps an apostrophe
  between letters or underscores, and a point or comma between digits. A run of spaces is a word,
  and so is each other sign. A word runs on over a wrap, a continuation and any unselectable
  character.
- There's no dictionary, so a Chinese, Japanese or Thai word is a whole run of one script.
- A picture is part of a word that it's inside, but never of a run of spaces. Beside a space, drawn
  or dropped, it's a word of its own. After a drawn space, an accent that follows it is taken to be
  on it, and not on the space.
- A triple click stops at a `:line_break`. Further clicks keep the paragraph.
- A double or triple click on a blank line or an empty cell selects nothing until it's dragged.

### Gestures
- Each click of a series is within 500 ms of the last, and 4 units of the first (16 for a finger). A
  long press takes 500 ms, and a handle can be taken from 24 units away. Options changes these.
- A Shift-click isn't counted as a click. Nor is a long press, or a touch that moves a handle,
  counted as a tap.
- A long press, or a double or triple tap or click, holds just its word or paragraph until the
  pointer is more than those 4 or 16 units from where that press went down. It then drags until the
  release, even if it comes back. A single mouse press, a Shift-click and a handle follow every
  move.
- A Shift-click extends from where the selection began, in the same unit. Once the ends have been
  set, a step taken or a handle moved, even there and back, it extends from the fixed end by
  characters.
- A drag across table rows holds everything between its ends in reading order, and never a rectangle
  of cells.
- A handle that's dragged exactly onto the other stays where it last was.
- A second finger stops a long press that hasn't begun. A mouse press always takes over. A cancel
  keeps what's selected.
- `clear()`, `select_all()` and `set_ends()` end any drag and forget which pointers are down, so a
  lost release can be got over.

### New layouts
- When texts are compared, a dropped space counts as one space, and other breaks don't count. Nor
  does how the characters divide the text, so a ligature is the same as its letters, though a single
  sign such as U+FB03 isn't. Pictures may come or go, and where several are together, they're
  matched in order from the first.
- Along with the selection, a new layout keeps any drag, which end is free and where a Shift-click
  extends from. If it clears the selection, the drag ends. One that's refused changes nothing.
- If an end of the selection now falls inside one character, even a held handle's fixed end, the
  selection grows to hold all of that, with any accents on it, even new ones. It keeps those letters
  if they're split again. A click's place inside such a character moves to its end.
- A space at either end of the selection leaves it when it's dropped, and stays out when it's drawn
  again. If that was all it held, the selection is cleared. A click at a wrap stays on its own side
  of the dropped space.
- Text that moves under a still pointer isn't a move. A single press, a Shift-click or a handle
  changes nothing more until the pointer leaves its allowance, or picks something other than what's
  now at the point where it went down.
- A long press takes the word that the finger went down on, even if a new layout has since moved it
  or cleared an older selection. If the text up to that word's end has changed, the finger can still
  tap, but selects nothing.

### The copy
- It has no separator at its start or end, with one exception. If several rows are copied and the
  first begins with empty cells, it gets their tabs, unless that row has text before the selection.
- When a selection crosses the cells of any table, the breaks inside each cell are copied as spaces.
- A line whose characters are all unselectable is copied as a blank line.

### Ends and steps
- The ends are equal after a single click. The free end is the one that a pointer last moved, or
  else the later one. So it stays the earlier one when a drag by words goes back and then returns to
  its first word.
- Ends may be set in either order. One that's between a letter and its accent moves outward, and
  equal ends move after the accent. A refused place changes nothing.
- With Shift, a step moves only the free end. Without it, both ends go where the free end would, but
  a character step only goes to the start or end of what's selected.
- With no ends, a step begins at the document's start, and one with nowhere further to go ends at
  the document's edge.
- Steps are ignored while a pointer is selecting. A finger that's only resting isn't selecting yet,
  and may still tap or become a long press.
- A character step passes one character with its accents. Breaks and dropped spaces take no step.
- A word step goes to the next end or the previous start of a word, even a sign or a picture, but
  passes over a run of spaces with any invisible hints in it. A paragraph step goes to the next end
  or the previous start of what a triple click selects.
- A line step goes to what a click at the caret's x picks on the next or previous line that has
  something to select. From a cell, it goes on to the next or previous row that has something, by
  the nearest cell that has, or else out of the table. For steps, a cell that spans rows is only in
  its first row.
- A run of line steps keeps its x until anything else sets the ends or a new layout comes, even if
  it has reached the document's edge. Where two cells meet at that x, and the run began in a cell
  with its own side there, it keeps to that side, even in another table. If it began in several, the
  innermost decides. A cell with no width has no side.
- A step to a line's edge keeps to the caret's line. That and a line step treat an accent that has
  wrapped as a pointer does, unless that would go against the step. They then take the other side of
  that letter.

### The caret
- There's none if there are no ends, or no text to select.
- After a single click, a line step or a step to a line's edge, it's on the line that was picked,
  beside the character that was picked or the part of its letter that's there. On a line with
  nothing to select, or in an empty cell, it's where that starts.
- After another step it's beside the last character passed, or stays where it was if none was
  passed. Otherwise it's at the free end's handle, or with equal ends before any next character.
- A new layout keeps it beside the same character, if that's still drawn at the free end. If not, or
  if it was on a line with nothing to select, it goes where it would if the ends were set. So it
  stays at the free end when a dropped space is drawn between it and its character.
