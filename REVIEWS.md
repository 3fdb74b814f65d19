# Reviews

## 2027-01-07, at 460f10d
I called the package from a project of its own. I ran README.md's example, the demo and the
benchmark, and tried flicks around columns, lists and tables, word steps over odd text, and the
largest coordinates and times. I made 4.8 million random calls on nested pages with ligatures,
accents, empty characters and changing layouts. None panicked, and the ends, handles and span always
agreed. Nothing took a second on a line of a million characters, 600,000 cells, 200,000 columns or
blocks nested 2,000 deep.

Below, characters are 10 by 20, lines are 20 apart from y = 0, and drags are by the mouse.
Rectangles are left, top, right, bottom.

### Bugs
1. **A column of unselectable line numbers sends the pointer to the start of the text.** Take
   `:columns` of two frames. (0, 0, 30, 60) has three lines, each of one character with
   `is_selectable: false`. (30, 0, 230, 60) has the lines "one", "two" and "three". All end with
   `:line_break`.

   | Drag | Right copy | What it copied |
   |-|-|-|
   | (30, 25) to (10, 300), a flick down | "two\nthree" | "one" |
   | (5, 45), on the third number, to (200, 45) | "three" | "one\ntwo\nthree" |
   | (60, 25) to (25, 25), just past the line's start | "two" | "one\ntwo" |

   TICKET.md says that a pointer far below picks the end, and here it picks the start. NOTES.md says
   that a press on an unselectable part acts as a margin, "so a drag can begin on a line number".
   All three are right if the numbers are in an `:unselectable` block instead. A column on the right
   with only such lines, or one blank line, does the reverse: a flick up there selects down to the
   end. NOTES.md's rule for a far pointer on a column's blank line allows the flicks, but no reader
   would want them.

2. **A flick below a column that ends with a table loses the rest of the table.** The column
   (0, 0, 200, 60) has "top", and then a table with the rows a b and c d, in cells of 100 by 20. A
   second column, (220, 0, 320, 60), has "side". A drag from (0, 5) to (50, 300) copied
   "top\na\tb\nc". If "a" spans both rows, in place of "c", it copied just "top\na". The copy should
   at least reach "d". TICKET.md asks for the end of the text, and NOTES.md says that a flick
   "copies the rest of the column" and that "a table's cells aren't taken for columns". Its other
   rule, the end of the column's nearest line, gives what the program did, so the two disagree here.
   Without the second column, the copy reaches "d".

3. **A character with no text is lost in the spaces around it.** The line is "see ", a character
   whose `text` is empty (such as a picture), and " here". Word steps forward from the start stopped
   at 3 and 10. They should stop at 3, 5 and 10, as they do with "*" there. NOTES.md says that a
   word step passes spaces, and stops for "a sign or a character with no text". A double click at
   (45, 5) took 3 to 6, with both spaces, and not 4 to 5. tests/steps.tests expects the step to pass
   it, so that test and NOTES.md disagree.

### For the owner to decide
README.md or NOTES.md allows each of these. I saw each, and each could cost a reader some text.
- **A flick stays in its column,** which is NOTES.md's open question. That also hits a list whose
  items are `:columns`. After "top", with a selectable "1." in a column 30 wide and "last item"
  beside it, a drag from (0, 5) to (10, 300) copies "top\n1.".
- **A short column is measured with the long one beside it.** With eight lines in the first column
  and only "the end" in the second, at x = 120, a drag to (170, 150) stops at "the e". That's 130
  below the last line of the text, and breaks off a word as the ticket complains.
- **A click that slips by one unit can select a line's worth.** On TICKET.md's page, a press at
  (10, 76) that's released at (10, 77) selects "he very end". From (10, 19) to (10, 20) it selects
  "ne two t". A single press follows every move, though rule 6 might suggest otherwise.
- **The last word may be a full stop, or invisible.** A double click far below "the end." takes ".".
  If a direction mark (U+200E) follows that, it takes only the mark.
- **A word step stops on both sides of a zero-width space,** so every other step seems to do nothing
  in text that parts its words with those.
- **A cell's own tab is copied as it is.** The cells "a\tb" and "c" paste as three.
- **A dropped space can shift a copied row.** The rows (empty) b and c d copy as "b\nc\td" if a
  dropped space comes before "b", which puts "b" above "c".
- **Three layouts are taken without complaint, and then go wrong.** A highlight covers an
  `:unselectable` block in a gap of its line. A float outside `:columns` takes a pointer that's 490
  away, between two lines. A paragraph's last space, if it's dropped, clears a selection that
  reaches past it.
- **An accent that a later layout adds is left out.** A selected "cafe" still copies without it.

## 2027-01-07, at ef34647
The code is as it was for the review above, so its three bugs still stand. I looked instead at the
mouse and fingers together, right-to-left pages, words in other scripts, overlapping lines and the
cost of touch calls, again from a project of its own.

I played clicks, touches, handle drags and steps other than by lines on 30,000 nested pages. The
ends and the copy were the same when a page was mirrored to run right to left, moved by a fraction,
or given again after every call. On 30,000 tables with random row and column spans, and with spaced
or overlapping cells, a double click in or beside a row always got the right cell. No call took a
third of a second on 400,000 flag letters, accents, joiners, conjuncts, empty characters or lines,
or beside a cell that spans 100,000 rows. Nothing panicked.

Sizes and rectangles are given as above.

### Bugs
1. **After a finger only touches a handle, a Shift-click loses what was selected.** On TICKET.md's
   page, drag from (40, 5) to (50, 25), which copies "two three". A finger goes down and up at
   (40, 10), on the start's handle, and the ends are still 4 and 12. Seconds later, Shift-click at
   (80, 45). It should copy "two three four\nthe very", as it does without the touch, or if the ends
   were set to 4 and 12. It copied " four\nthe very", with the ends 12 and 25. NOTES.md says that a
   Shift-click "extends from where the selection began, in the same unit", and that such a touch
   doesn't change the ends. A touch that's canceled does the same. Two more cases:

   | Before | Touch | Shift-click | Right copy | What it copied |
   |-|-|-|-|-|
   | Select All | (0, 10) | (50, 25) | "one two three" | " four\nthe very end" |
   | A double click at (45, 5) | (70, 10) | (61, 45) | "two three four\nthe very" | "two three four\nthe ve" |

2. **An Arabic verse mark or number sign is taken for part of the space before it, and splits its
   number.** A right-to-left line from x = 80 has "ab", a space, U+06DD U+0661 (one character),
   U+0662, a space and "cd". That's how a Quran writes the end of verse 12. A double click at
   (45, 5) copied the space, the mark and the 1, and one at (35, 5) copied just the 2. NOTES.md says
   that a run of digits is one word and a run of spaces another, so both digits should come together,
   and with no space. If the mark and both digits are one character, the space is still copied. With
   one digit, both spaces are. U+0600 before "123" goes wrong in the same way.

3. **A word step stops at an invisible hint if the space before it is dropped.** The text is "hi",
   a space, U+200E with no width, and "Bob". On one line, two word steps forward with Shift select
   all of it, which is right: NOTES.md says that a step passes spaces "with any invisible hints".
   With a `:dropped_space` after "hi", the second step stopped after the hint, before "Bob", and
   highlighted nothing more. U+2068, which often comes before a name in a message, does the same.

### For the owner to decide
README.md or NOTES.md allows each of these, and I saw each.
- **A line step changes column in a right-to-left table** whose cells have no padding. With cells of
  100 by 20, click at (98, 5), the start of the left cell's text. A step down puts the caret in the
  right cell of the next row, since a shared edge belongs to that one.
- **A footnote between a paragraph and its continuation runs into it.** "it is", the paragraph
  "1. A note" and the continuation "not so" copy as "it is\n1. A notenot so", and a double click
  takes "notenot". README.md's limits don't warn of this.
- **A click in the margin that slips by 5 units moves the caret to the next paragraph.** On
  TICKET.md's page, a drag from (200, 25) to (205, 25) puts it at (0, 40), and not at (100, 20). A
  step back to the line's edge with Shift then selects nothing, and not "three four".
- **Where lines overlap, the margin goes to the longer one.** With "a long line", "short" and
  "another one" 20 apart but 44 high, no point in the right margin picks "short". A drag from (0, 5)
  to (200, 42), level with its middle, copies just "a long line". At 30 high, only y = 30 to 39 does.
- **Most of a drop cap can't be pointed at** if its line has the `rect` that README.md asks for.
  With a cap three lines high, a drag from its middle leaves out the whole first line.
- **A mouse's selection has handles too,** though README.md says to draw them only after a touch.
  With "two three" dragged as in bug 1, a tap at (70, 30) doesn't clear it, and a swipe from there
  up to (70, -100) selects "one " instead of scrolling.
- **Crossing one table's cells flattens every other table in the selection.** A box of one cell with
  the lines "cd x" and "ls" keeps its newline until the drag reaches the second cell of a later
  table, and is then copied as "cd x ls".
