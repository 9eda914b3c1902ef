# Notes

## Open questions about the spec
- **What makes an update newer?** Updates from two connections can arrive in either order, so the caller gives each a revision, and for each row the highest wins. Callers that share a row have to share its numbering.
- **Which position does a cursor key report while its cell is changing?** That of the last character which the cell showed in full, since the reader can't have read the next one yet. The report says that the cell was changing.
- **Does "exactly once" cover a dropped connection?** It's taken to. Chords are numbered, and a listener says which number to start from. It doesn't cover a restart of the server, which saves nothing.
- **Does retrying a held pin use power?** It's taken not to, as the pin doesn't move. Otherwise a resting finger could stall the whole display.

## Rules that must always hold
1. A cursor key takes me to the character above it, even after the text has been reflowed.
2. The rows nearest my finger are refreshed first.
3. An old update never replaces a newer one, even if it arrives late or my finger held it up.
4. Each chord that I type is reported exactly once.
5. The display never moves more pins at once than its power allows.
6. A pin under my finger stays down without holding up the others, and rises once I let go.
7. Reflowed text is never put on a failed cell, and no character is skipped, repeated or out of order.
