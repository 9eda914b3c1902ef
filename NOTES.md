# Notes

## Open questions about the spec
- **What makes an update newer?** Updates from two connections can arrive in either order, so the caller gives each a revision, and for each row the highest wins. Callers that share a row have to share its numbering. Revisions don't wrap, so a row that's given the highest can't be written again until a restart.
- **Which position does a cursor key report while its cell is changing?** That of the last character which the cell showed in full, since the reader can't have read the next one yet. The report says that the cell was changing.
- **Does "exactly once" cover a dropped connection?** It's taken to. Chords are numbered, and a listener says which number to start from. It doesn't cover a restart of the server, which saves nothing. Numbers then start at 0 again, and a listener that comes back isn't told so. The alternative is to save the chords, or to name the run in `e`.
- **Does retrying a held pin use power?** It's taken not to, as the pin doesn't move. Otherwise a resting finger could stall the whole display.
- **May reflowing hide text while working cells are empty?** It's taken that it may. Words are kept whole and each source row starts a new row, even if that pushes the end of the text past the bottom. The status counts what's hidden.
- **Should a row of blanks count as empty when reflowing?** It's taken not to. So for a caller that pads each row to the display's width, one failed cell in a full row can push the whole bottom row off, though the rows between look empty. The alternative is to let wrapped text use such rows.
- **Does the timer have to keep exact time?** It's taken not to. A tick takes at least `--tick`, and longer while the server is busy, because making up lost time would move pins faster than the power allows. Use `--manual` to count ticks.

## Rules that must always hold
1. A cursor key takes me to the character above it, even after the text has been reflowed.
2. The rows nearest my finger are refreshed first.
3. An old update never replaces a newer one, even if it arrives late or my finger held it up.
4. Each chord that I type is reported exactly once.
5. The display never moves more pins at once than its power allows.
6. A pin under my finger stays down without holding up the others, and rises once I let go.
7. Reflowed text is never put on a failed cell, and no character is skipped, repeated or out of order.

## Other rules
**Pins**
- Lowering a pin takes as much power as raising one. Power that a tick doesn't use isn't saved up.
- Of two rows equally near a finger, the upper goes first, and with no finger they go from the top. Within a row, cells go from the left, and dots from 1 to 8.
- A finger only stops the pins that it presses from rising. It doesn't push a raised pin down.
- A failed cell's pins stay where they were until it's repaired. For a cell that's dead flat, break it while it's blank.

**Layout**
- Reflowing starts off. Then a row is cut off at the display's edge, and a failed cell hides its character, whose position its cursor key still reports.
- When reflowing, a word is a run of patterns that aren't blank. It goes to the first place on its row or the next where it fits whole, and is otherwise split where it stands, with no hyphen.
- Each source row starts a new row of the display, no higher than its own number. Text that wraps pushes the rows below it down, and may use up an empty one. A row of blanks isn't empty. What passes the bottom is hidden.
- Blanks are dropped where a row wraps, and kept elsewhere.

**Keys**
- Keys and fingers belong to the display, and stay down when the connection that pressed them closes.
- Releasing a cursor key that's off the display is refused as a key that isn't down.
- A cursor key's position is taken when it first goes down in a chord, and reported when the chord ends.

**Connections**
- A connection that's silent for 60 seconds is closed, unless it's listening for chords and between frames.
- One whose buffers stay full for 60 seconds is reset, even if it's listening. So a caller has to read its replies while it sends a script of several megabytes.
- A listener gets every chord that has ended before the reply to its next request.
- At a shutdown, a listener is sent every chord that has ended, if it reads them within about 3 seconds.
