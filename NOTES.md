# Notes

## Rules that must always hold
1. What I copy is exactly what's highlighted, in reading order, with only separators added.
2. An unselectable part is never highlighted or copied.
3. A drag that I begin with a double click always includes that whole first word.
4. When I point in a margin, I get the nearest line in that column, and not one in the next column.
   But a column with nothing to select never takes a pointer from one of its set that has something.
   A far pointer keeps to its column too, and doesn't go on into the next.
5. When I drag a handle, even past the other one, the other end stays put and the selection never
   vanishes.
6. A press that stays in one place selects no more than the word or paragraph that it began on.
7. When only the wraps move, what I copy stays the same, but for a dropped space or the rest of a
   ligature at either end.
8. When I point beside a row of a table, I get a cell of that row.
9. A step never moves the free end against its direction, and with Shift it never moves the fixed
   end.
10. If I repeat any step but the one to a line's edge, I reach that edge of the document.
11. No step or setting parts a letter from its accents.
12. When I point far above or below the text, I never get a place partway along a line.
13. Any other pointer picks the same, whatever distance is set as far.
14. A far pointer never stops short of the end of its column's text, or going up, of its start.
15. Touching a handle without moving it never changes what a later Shift-click selects.

Rules 2 and 4 assume that what's drawn in a gap of a line is given as a character of that line, and
that what floats beside a paragraph is in `:columns` with it. Rules 5 to 7 allow an end that a new
layout puts inside one character to move out of it, as below. If a new layout has itself put the
fixed end between a letter and an accent, rule 9 keeps it there. If the edge of a far pointer's
column is between a letter and its accent, rules 12 and 14 allow the place after the accent. So a
flick up stops after an accent that begins its column.

## Other rules
- A press on an unselectable part starts a selection as a margin would, so a drag can begin on a
  line number or a bullet. A program keeps a button's presses to itself.
- A drag across table rows holds everything between its ends in reading order, and never a rectangle
  of cells.
- A pointer is far if it's more than 16 units below the lowest line or cell, or above the highest.
  Options changes that. Blank lines, lines of unselectable characters and empty cells count, but
  unselectable blocks and a column's spare room don't. For a handle, it's the point that the finger
  steers that's measured. Up to that distance, a pointer picks the nearest line at its own x.
- A far pointer picks the end or the start of its column's text, in reading order, past any blank
  lines and other cells. A click puts the caret beside the last or first character, and more clicks
  or a long press take that character's word or paragraph, even if that's a full stop or spaces.
- Its column is the innermost one around its nearest line that has something to select. If there's
  none, it goes to the edge of the whole text. A table's cells aren't taken for columns.
- The gutter belongs to the nearer column. A column with no lines is its neighbors' margin. So is
  one with nothing to select, if another of its set has something. Its frame then doesn't count, but
  its lines are still measured to see whether a pointer is far.
- A table or a set of columns is as near as its frames are, however little of them its text fills.
- A pointer that's outside every cell of a table gets the row that's nearest in height, however
  short that is, and then that row's nearest cell. A row with no cells doesn't count.
- A cell that spans rows belongs to each of them, but doesn't make them taller. A row whose cells
  all span has the room that the rows above and below it leave.
- An edge that two lines, rows, cells or characters share belongs to the lower or right one,
  except for some line steps, as below.
- Where one line or column lies inside another, a pointer that's on both gets the inner one.
- A word is a run of letters, digits and underscores, with any marks on them. It keeps an apostrophe
  between letters or underscores, and a point or comma between digits. A run of spaces is a word,
  and so is each other sign.
- A character with no text, such as a picture, is part of a word that it's inside, but never of a
  run of spaces. Beside a space, drawn or dropped, it's a word of its own. After a drawn space, an
  accent that follows it is taken to be on it, and not on the space.
- There's no dictionary, so a Chinese, Japanese or Thai word is a whole run of one script.
- A word runs on over a wrap, a continuation and any unselectable character.
- A letter is never parted from its accents, even if each has a rectangle of its own. A click goes
  to the nearer side of them all. README.md has the one exception, an accent that's added later.
- A pointer on the first half of an accent that has wrapped picks the place before its letter, on
  the line above. One in the margin beside it gets the place after the accent.
- A triple click stops at a `:line_break`. Further clicks keep the paragraph.
- A double or triple click on a blank line or an empty cell selects nothing until it's dragged.
- Each click of a series is within 500 ms of the last, and 4 units of the first (16 for a finger). A
  long press takes 500 ms, and a handle can be taken from 24 units away. Options changes these.
- A long press, or a double or triple tap or click, holds just its word or paragraph until the
  pointer is more than those 4 or 16 units from where that press went down. It then drags until the
  release, even if it comes back. A single mouse press, a Shift-click and a handle follow every
  move.
- Text that moves under a still pointer isn't a move. A single press, a Shift-click or a handle
  changes nothing more until the pointer leaves its allowance, or picks something other than what's
  now at the point where it went down.
- A Shift-click extends from where the selection began, in the same unit, and isn't counted as a
  click. Once a handle has moved, even there and back, it extends from the other end by characters.
- A long press isn't counted as a tap, and nor is a touch that moves a handle.
- A handle that's dragged exactly onto the other stays where it last was.
- A finger is ignored while another pointer is down, though a second one stops a long press that
  hasn't begun. A mouse press always takes over. A cancel keeps what's selected.
- `clear()`, `select_all()` and `set_ends()` forget which pointers are down, so a lost release can
  be got over.
- A new layout keeps the selection, any drag and where a Shift-click extends from, if the text up to
  the selection's end is the same. A dropped space counts as one space, and other breaks don't
  count. Nor does how the characters divide the text, so a ligature is the same as its letters,
  though a single sign such as U+FB03 isn't. Any other change up to there clears the selection and
  ends the drag.
- If an end of the selection now falls inside one character, the selection grows to hold all of
  that, with any accents on it, even new ones, and keeps those letters if they're split again. So
  does a held handle's fixed end. A click's place inside such a character moves to its end.
- A character with no text may come or go without changing the text. Where several are together,
  they're matched between layouts in order, from the first.
- A space at either end of the selection leaves it when it's dropped, and stays out when it's drawn
  again. If that was all it held, the selection is cleared and any drag ends, even a handle's.
- A long press takes the word that the finger went down on, even if a new layout has moved it since.
  It does so even if that layout clears an older selection. If the text up to that word's end has
  changed, the finger can still tap, but selects nothing.
- A click at a wrap stays on its own side of the dropped space.
- Copied text has no separator at its start or end, with one exception. If several rows are copied
  and the first begins with empty cells, it gets their tabs. It doesn't if there's any text before
  the selection in that row, even a dropped space.
- When a selection crosses cells, the breaks inside each cell are copied as spaces.
- A line whose characters are all unselectable is copied as a blank line.

### Ends, steps and the caret
- The free end is the one that a pointer last moved, or else the later one. So it stays the earlier
  one when a drag by words goes back and then returns to its first word, and a finger that only
  touches a handle changes neither the ends nor the caret.
- An end that's set between a letter and its accent moves outward, and equal ends move after the
  accent. A place outside the document is refused, and nothing changes.
- With Shift, a step moves only the free end. Without it, both ends go where the free end would, but
  a character step only goes to the start or end of what's selected.
- Steps are ignored while a pointer is selecting. A finger that's only resting isn't selecting yet,
  and may still tap or become a long press. With no ends, a step begins at the document's start.
- A word step passes over a run of spaces, with any invisible hints in it. It stops for every other
  word, even a sign or a character with no text.
- A line step leaves a cell for the next or previous row that has something to select, and enters
  that by the nearest cell that has. For steps, a cell that spans rows is only in its first row.
- A run of line steps keeps its x until anything else sets the ends or a new layout comes, even if
  it has reached the document's edge.
- Where that x is on an edge that two cells share, and the run began in a cell with its own edge
  there, it keeps to that cell's side, even in another table. If it began in several, the innermost
  decides. A cell with no width has no side.
- A line step or a step to a line's edge treats an accent that has wrapped as a pointer does, unless
  that would go against the step. It then takes the other side of that letter. As after a click, the
  caret is on the line that was picked, beside the part of the letter that's there.
- After a single click, a line step or a step to a line's edge, the caret is on that line. After
  another step it's beside the last character passed, or stays where it was if none was passed.
  Otherwise it's at the free end's handle, or with equal ends before the next character, if any.
- After a click, the caret is beside the character that was clicked. On a line with nothing to
  select, or in an empty cell, it's where that starts.
- A new layout keeps the caret beside the same character, if that's still drawn at the free end. If
  not, or if it was on a line with nothing to select, it goes where it would if the ends were set.
  So it stays at the free end when a dropped space is drawn between it and its character.
