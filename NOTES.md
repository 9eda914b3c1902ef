# Notes

## Open questions about the spec
- Should a shutdown wait for a caller that's halfway through a frame? It does, for up to about 3.5 seconds, since that caller still has a reply to receive.

## Rules that must always hold
1. A cursor key takes me to the character above it, even after the text has been reflowed, and wherever the view is.
2. The rows nearest my finger are refreshed first.
3. An old update never replaces a newer one, even if it arrives late or my finger held it up.
4. Each chord that I type is reported exactly once, even if the listener sends requests while the server shuts down.
5. The display never moves more pins at once than its power allows.
6. A pin under my finger stays down without holding up the others, and rises once I let go.
7. Reflowed text is never put on a failed cell, and from the view onward no character is skipped, repeated or out of order.
8. Adding blanks to the end of any row, even an empty one, never changes which cell any other character is given, or how many are hidden.
9. Under the timer, a pin that can move does move, whichever request made it able to.
10. With reflowing on, a working cell and nothing else changing, panning forward to the end gives every character from the view onward a cell exactly once, in order. Panning back skips none.
11. Adding blanks to a row's end never changes where panning goes.
12. A panning chord takes me just where one `N` would.
13. No other chord moves the view.
14. Without `--pan-keys`, keys never change the display, and keys 9 and 10 are like any other.
15. A valid request is answered the same way, first on its connection or not.
16. Nothing that follows an invalid frame on a connection is carried out.

## Other rules
**Updates**
- The caller gives each update a revision, and for each row the highest is the newest. Callers that share a row have to share its numbering.
- All four bytes of a revision count. Revisions don't wrap, so a row that's given the highest can't be written again until a restart.

**Pins**
- Lowering a pin takes as much power as raising one. Power that a tick doesn't use isn't saved up.
- Of two rows equally near a finger, the upper goes first, and with no finger they go from the top. Within a row, cells go from the left, and dots from 1 to 8.
- A finger only stops the pins that it presses from rising. It doesn't push a raised pin down.
- A held pin uses no power, so a resting finger can't stall the display.
- A failed cell's pins stay where they were until it's repaired. For a cell that's dead flat, break it while it's blank.
- A tick takes at least `--tick`, and longer while the server is busy. Lost time isn't made up, since that would move pins faster than the power allows.
- Both bytes of `T`'s count are used.

**Layout**
- Reflowing starts off. Then cell (r, c) is given the pattern at (view's row + r, view's offset + c), a row is cut off at the display's edges, and a failed cell hides its character, whose position its cursor key still reports.
- When reflowing, the text is laid out as though the source began at the view. The view's row has the top row as its own, the following source row the second, and so on. If the view is inside a word, the rest counts as a word, and if it's past its row's end, the rest counts as an empty row.
- When reflowing, a word is a run of patterns that aren't blank. It goes to the first place on its row or the next where it fits whole, and is otherwise split where it stands, with no hyphen.
- The row after the bottom row is the top row. So a word with no room in the rest of the bottom row waits for the next screenful if it fits whole on the top row.
- Each source row starts a new row of the display, no higher than its own. Text that wraps pushes the rows below it down, and may use up an empty one. What passes the bottom is hidden.
- When reflowing, a source row of nothing but blanks, of any length, gives way as an empty one does. If earlier text has reached or passed its own row, it gets no cells and pushes nothing down. Otherwise it's laid out on its own row, where cursor keys report its blanks' positions.
- Giving way leaves a row's text and revision alone, and it comes back when its row is free again.
- Other blanks are dropped where a row wraps, and kept elsewhere.
- Reflowing may hide the end of the text while working cells are empty, since words are kept whole and each source row starts a new row. The status counts what's hidden, including what's before the view.

**Panning**

Here a character is any pattern but a blank.
- Only `N`, `G` and panning chords move the view. Writes, failures, repairs and `R` leave it alone, even past its row's end.
- With reflowing on, forward goes to the first character, at or after the view, that has no cell. If nothing in that character's row has a cell, not even a blank, it goes to the row's start instead, to keep the indent. It's refused if there's no such character, or no working cell.
- With reflowing on, back goes to the last view before the present one among (0, 0) and those that panning forward from there would reach, with the present text and failures.
- With reflowing off, forward adds the display's width to the offset. It's refused unless the view's row or a later one has a character past the right edge.
- With reflowing off, back subtracts the width, stopping at offset 0. From offset 0 it goes to (0, 0).
- Back is always refused at (0, 0).
- `G` checks the row and the offset before the revision. The offset may be past the row's end.
- Moving the view moves no pin by itself. Cursor requests give positions in the whole source, and a changing cell reports what it last showed in full, even if that was under another view.

**Panning keys**
- With `--pan-keys`, a panning chord is key 9 alone, for back, or key 10 alone, for forward. Any other key in the chord stops it from panning, even a cursor key or one that has already come up. A press that was refused isn't in the chord.
- It pans once, when `U` or `A` ends it and before that request is answered, whichever connections sent its requests. It goes by the view, text, failures and reflowing of that moment.
- It's numbered and reported to listeners like any other chord (rule 4).
- If there's nowhere to pan, the view stays, but the chord still ends and is reported, and the request gets `o`.

**Keys**
- Keys and fingers belong to the display, and stay down when the connection that pressed them closes.
- Releasing a cursor key that's off the display is refused as a key that isn't down.
- A cursor key's position is taken when it first goes down in a chord, and reported when the chord ends.
- Under a changing cell, a cursor key reports the last character that the cell showed in full, since the reader can't have read the next one yet.
- "Exactly once" covers a dropped connection, but not a restart. A listener says which number to start from, and all eight bytes of that number count.

**Connections**
- A web page can't drive the display. A connection that opens with HTTP, TLS or STUN, or with any byte but a capital letter, gets code 1 and is closed at once, with no wait for a whole frame.
- A connection that's silent for 60 seconds is closed, unless it's listening for chords and between frames.
- One whose buffers stay full for 60 seconds is reset, even if it's listening. So a caller has to read its replies while it sends a script of several megabytes, at a shutdown too.
- A listener gets every chord that has ended before the reply to its next request.
- At a shutdown, a listener gets every chord that has ended, if it reads them within 3 seconds of the signal, whatever valid requests it sends. Those may go unanswered, and a reset may follow the last chord.
- The server exits within 4 seconds of SIGTERM or SIGINT. It exits at once if no caller has anything left to receive, which includes the reply to a frame that it has begun to send.
