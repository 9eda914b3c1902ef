# Notes

## Rules that must always hold
1. A cursor key takes me to the character above it, even after the text has been reflowed, and wherever the view is.
2. The rows nearest my finger are refreshed first.
3. An old update never replaces a newer one, even if it arrives late or my finger held it up.
4. Each chord that I type is reported exactly once, even if it pans, or the listener sends requests while the server shuts down.
5. The display never moves more pins at once than its power allows.
6. A pin under my finger stays down without holding up the others, and rises once I let go.
7. Under the timer, a pin that can move does move, whichever request made it able to.
8. Reflowed text is never put on a failed cell, and from the view onward no character is skipped, repeated or out of order. So with a working cell and nothing else changing, panning forward to the end gives each a cell exactly once. Panning back skips none.
9. Adding blanks to the end of any row, even an empty one, never changes which cell any other character is given, how many are hidden, or where panning goes.
10. Keys only change the display by a panning chord, which needs `--pan-keys`. It takes me just where one `N` would at the moment that it ends, whichever connections sent its requests. Any other key in the chord stops it from panning, even a cursor key or one that has already come up.
11. A valid request is answered the same way, first on its connection or not.
12. Nothing that follows an invalid frame on a connection is carried out.

## Other rules
Here a character is any pattern but a blank, and a word is a run of characters.

**Updates**
- Revisions don't wrap, so a row that's given the highest can't be written again until a restart.

**Pins**
- Lowering a pin takes as much power as raising one, and a held pin takes none. Power that a tick doesn't use isn't saved up.
- Of two rows equally near a finger, the upper goes first, and with no finger they go from the top. Within a row, cells go from the left, and dots from 1 to 8.
- A finger only stops the pins that it presses from rising. It doesn't push a raised pin down.
- A failed cell's pins stay where they were until it's repaired. For a cell that's dead flat, break it while it's blank.

**With reflowing off,** which is how the display starts
- Cell (r, c) is given the pattern at (view's row + r, view's offset + c), and a row is cut off at the display's edges. A failed cell hides its character, whose position its cursor key still reports.
- Panning forward is refused unless the view's row or a later one has a character past the right edge.
- Panning back stops at offset 0, and from there it goes to (0, 0).

**With reflowing on**
- The view's row has the top row as its own, the following source row the second, and so on. If the view is inside a word, the rest counts as a word, and if it's past its row's end, the rest counts as an empty row.
- Each source row starts a new row of the display, no higher than its own. Text that wraps pushes the rows below it down. What passes the bottom is hidden, even if working cells are left empty.
- A word goes to the first place on its row or the next where it fits whole, and is otherwise split where it stands, with no hyphen. The row after the bottom row is the top row, so a word that fits whole there may wait for the next screenful.
- A source row that's empty or all blanks gets no cells, and pushes nothing down, while earlier text reaches or passes its own row. Otherwise it's laid out there, and cursor keys report its blanks' positions.
- Other blanks are dropped where a row wraps, and kept elsewhere.
- Panning forward goes to the first character, at or after the view, that has no cell. If nothing in that character's row has a cell, not even a blank, it goes to the row's start instead, to keep the indent. It's refused if there's no such character, or no working cell.
- Panning back goes to the last view before the present one among (0, 0) and those that panning forward from there would reach, with the present text and failures.

**The view**
- Panning back is always refused at (0, 0).
- `G` checks the row and the offset before the revision. The offset may be past the row's end.

**Keys**
- Releasing a cursor key that's off the display is refused as a key that isn't down.
- A cursor key's position is taken when it first goes down in a chord, and reported when the chord ends.

**Connections**
- A web page can't drive the display. A connection that opens with HTTP, TLS or STUN, or with any byte but a capital letter, gets code 1 and is closed at once, with no wait for a whole frame.
- A connection that's silent for 60 seconds is closed, unless it's listening for chords and between frames.
- One whose buffers stay full for 60 seconds is reset, even if it's listening. So a caller has to read its replies while it sends a script of several megabytes, at a shutdown too.
- A listener gets every chord that has ended before the reply to its next request.

**Shutdown**
- The server exits within 4 seconds of SIGTERM or SIGINT, and at once if no caller has anything left to receive. So it waits for a caller that's halfway through a frame, which still has a reply to receive.
- A listener gets every chord that has ended, if it reads them within 3 seconds of the signal, whatever valid requests it sends. Those may go unanswered, and a reset may follow the last chord.
