# Reviews

## 2027-01-07, at 460f10d
I called the package from a project of its own. I ran README.md's example, the demo and the
benchmark, and tried flicks around columns, lists and tables, word steps over odd text, and the
largest coordinates and times. I made 4.8 million random calls on nested pages with ligatures,
accents, empty characters and changing layouts. None panicked, and the ends, handles and span always
agreed. Nothing took a second on a line of a million characters, 600,000 cells, 200,000 columns or
blocks nested 2,000 deep.

Below, characters are 10 by 20, lines are 20 apart from y = 0, and drags are by the mouse.
Rectangles are left, top, right, bottom.

### Bugs
1. **A column of unselectable line numbers sends the pointer to the start of the text.** Take
   `:columns` of two frames. (0, 0, 30, 60) has three lines, each of one character with
   `is_selectable: false`. (30, 0, 230, 60) has the lines "one", "two" and "three". All end with
   `:line_break`.

   | Drag | Right copy | What it copied |
   |-|-|-|
   | (30, 25) to (10, 300), a flick down | "two\nthree" | "one" |
   | (5, 45), on the third number, to (200, 45) | "three" | "one\ntwo\nthree" |
   | (60, 25) to (25, 25), just past the line's start | "two" | "one\ntwo" |

   TICKET.md says that a pointer far below picks the end, and here it picks the start. NOTES.md says
   that a press on an unselectable part acts as a margin, "so a drag can begin on a line number".
   All three are right if the numbers are in an `:unselectable` block instead. A column on the right
   with only such lines, or one blank line, does the reverse: a flick up there selects down to the
   end. NOTES.md's rule for a far pointer on a column's blank line allows the flicks, but no reader
   would want them.

2. **A flick below a column that ends with a table loses the rest of the table.** The column
   (0, 0, 200, 60) has "top", and then a table with the rows a b and c d, in cells of 100 by 20. A
   second column, (220, 0, 320, 60), has "side". A drag from (0, 5) to (50, 300) copied
   "top\na\tb\nc". If "a" spans both rows, in place of "c", it copied just "top\na". The copy should
   at least reach "d". TICKET.md asks for the end of the text, and NOTES.md says that a flick
   "copies the rest of the column" and that "a table's cells aren't taken for columns". Its other
   rule, the end of the column's nearest line, gives what the program did, so the two disagree here.
   Without the second column, the copy reaches "d".

3. **A character with no text is lost in the spaces around it.** The line is "see ", a character
   whose `text` is empty (such as a picture), and " here". Word steps forward from the start stopped
   at 3 and 10. They should stop at 3, 5 and 10, as they do with "*" there. NOTES.md says that a
   word step passes spaces, and stops for "a sign or a character with no text". A double click at
   (45, 5) took 3 to 6, with both spaces, and not 4 to 5. tests/steps.tests expects the step to pass
   it, so that test and NOTES.md disagree.

### For the owner to decide
README.md or NOTES.md allows each of these. I saw each, and each could cost a reader some text.
- **A flick stays in its column,** which is NOTES.md's open question. That also hits a list whose
  items are `:columns`. After "top", with a selectable "1." in a column 30 wide and "last item"
  beside it, a drag from (0, 5) to (10, 300) copies "top\n1.".
- **A short column is measured with the long one beside it.** With eight lines in the first column
  and only "the end" in the second, at x = 120, a drag to (170, 150) stops at "the e". That's 130
  below the last line of the text, and breaks off a word as the ticket complains.
- **A click that slips by one unit can select a line's worth.** On TICKET.md's page, a press at
  (10, 76) that's released at (10, 77) selects "he very end". From (10, 19) to (10, 20) it selects
  "ne two t". A single press follows every move, though rule 6 might suggest otherwise.
- **The last word may be a full stop, or invisible.** A double click far below "the end." takes ".".
  If a direction mark (U+200E) follows that, it takes only the mark.
- **A word step stops on both sides of a zero-width space,** so every other step seems to do nothing
  in text that parts its words with those.
- **A cell's own tab is copied as it is.** The cells "a\tb" and "c" paste as three.
- **A dropped space can shift a copied row.** The rows (empty) b and c d copy as "b\nc\td" if a
  dropped space comes before "b", which puts "b" above "c".
- **Three layouts are taken without complaint, and then go wrong.** A highlight covers an
  `:unselectable` block in a gap of its line. A float outside `:columns` takes a pointer that's 490
  away, between two lines. A paragraph's last space, if it's dropped, clears a selection that
  reaches past it.
- **An accent that a later layout adds is left out.** A selected "cafe" still copies without it.
