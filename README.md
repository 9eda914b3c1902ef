# Braille Display Stand-In

A simulated multiline braille display to test software against. Callers send it rows of dot patterns over TCP, and script a reader's fingers and keys. It moves a few pins on each tick, retries those that a finger holds down, can reflow words around failed cells, pans through text that doesn't fit, and reports its real pins, chords and cursor requests.

    stet build
    tmp/main --port 7000 --rows 2 --columns 12

Then, in another terminal, `python3 examples/demo.py 7000` breaks a cell and prints what happens.

| Option | Default | Meaning |
|-|-|-|
| `--port` | | Where to listen. There's no sign-in, so only this machine can connect |
| `--rows`, `--columns` | 9, 40 | The display's size, up to 32 by 128 |
| `--power` | 8 | How many pins can move in one tick |
| `--tick` | 10ms | How long a tick takes |
| `--manual` | | Tick only when a caller asks, so that tests repeat exactly |
| `--pan-keys` | | Let the reader pan: a chord of key 9 alone pans back, and one of key 10 alone pans forward |

All connections share one display. Nothing is saved, so a restart gives a fresh one. There are three limits to plan for:
- Chord numbers start at 0 again after a restart, and a listener that comes back gets no notice of that.
- The timer can run slow, and lost time isn't made up. For an exact count of ticks, use `--manual`.
- With reflowing on, panning back, by `N` or by key 9, measures the text from its start, while other callers and the timer wait. At the largest sizes that takes about a millisecond, or about a quarter of a second with the worst pattern of failed cells that was tried.

## The protocol
A frame is a letter, a two-byte size and a payload of that size. Numbers are big-endian, and a field is one byte unless its size is in brackets. Rows, columns and offsets count from 0. In a pattern of dots or pins, bit 0 is dot 1 and bit 7 is dot 8, as in Unicode braille.

Each request gets one reply, in order. That's an empty `o` if the table gives none.

**A request is only sure to be carried out once you've read its reply.** To end a script safely, read every reply before you close. Or close just your sending side (`shutdown(SHUT_WR)`) and read to the end, and every whole frame is carried out and answered as usual. If you close outright with replies unread, the script may be cut short without warning. What's carried out is then some first part of it, in order, with no gap and no part of a frame. A cut script can leave a key down, and no chord ends until it's released, which `A` does.

| Request | Payload | What it does |
|-|-|-|
| `W` | row, revision (4), up to 4,096 patterns | Replaces a row of the source, if the revision is higher than the row's, which starts at 0 |
| `R` | 1 or 0 | Turns reflowing on or off. With it on, text that wraps may use a row that's empty or all blanks |
| `N` | 1 or 0 | Pans forward or back |
| `G` | source row, offset (2), revision (4) | Puts the view there, so a caller can follow its focus or a cursor request. The revision has to be exactly the row's |
| `B` | row, column, 1 or 0 | Breaks or repairs a cell |
| `F` | row, column, pins | Puts a finger on a cell, pressing on those pins. A light touch is 0 |
| `L` | row, column | Lifts any finger from a cell |
| `D`, `U` | key, or else row and column | Presses or releases a key, or a cell's cursor key. Keys 0 to 7 are the dots, 8 is space, and 9 to 15 are function keys |
| `A` | | Releases all keys |
| `T` | count (2) | Runs that many ticks, under `--manual` |
| `I` | | Replies `i`: rows, columns, power (2) |
| `P` | | Replies `p`: the pins that are really up, for each cell in reading order |
| `S` | | Replies `s`: pins waiting for power (2), pins held down (2), characters with no working cell to show them (4), and each row's revision (4) |
| `V` | | Replies `v`: the view's row and offset (2), then the row and offset (2) that panning forward would go to, or 255 and 0 if it would be refused |
| `E` | nothing, or a chord's number (8) | Listens for chords from now on, or from that number. Replies `e`: the first number (8) |

A refused request changes nothing, and gets an `x` with a code:

| Code | Reason |
|-|-|
| 1 | The frame isn't one of those above. The connection is then closed, and nothing that follows is carried out |
| 2 | There's no such row or cell, the offset is over 4,095, or the chord's number is in the future |
| 3 | The row already has that revision, or a higher one. For `G`, it has any other revision |
| 4 | `T` needs `--manual` |
| 5, 6 | The key is already down, or isn't down |
| 7 | The chord already has 128 cursor keys |
| 8 | The server is shutting down, so it only answers `I`, `P`, `S`, `V` and `E` |
| 9 | There's nowhere to pan |

### The view
The display shows the source from its view, which is a source row and offset that all connections share. It starts at (0, 0), and only `N`, `G` and the panning keys move it. With reflowing on, the text is laid out as though the source began there, and panning moves by a screenful. With it off, panning moves all rows sideways by the display's width.

With `--pan-keys`, a chord of key 9 alone pans back, and a chord of key 10 alone pans forward. When `U` or `A` ends the chord, the view goes where `N` would take it, before that request is answered. If there's nowhere to pan, the view stays and the request still gets `o`. Listeners are sent a panning chord like any other, so one that answers those keys with `N` would pan twice.

Cursor requests give positions in the whole source, and the count of characters with no cell includes those before the view.

### Chords and cursor requests
A chord is every key that's pressed from when one goes down until all are up again. Chords are numbered from 0, and the last 10,000 are kept. To get each exactly once across a reconnection, listen from the number after the last that you saw. A listener is sent these between its replies:

| Notice | Payload |
|-|-|
| `c` | The chord's number (8), its keys (2) with bit n for key n, and a cursor request (10) for each of its cursor keys |
| `l` | How many chords (8) were lost, because the listener fell more than 10,000 behind |

A cursor request is the key's row and column, the condition of the cell above it, and that cell's source row, offset (2) and revision (4). The condition is 0 for settled, 1 for changing and 2 for failed. A changing cell gives the last character that it showed in full. The source row is 255 for a cell with no text.

NOTES.md has the finer rules.

## What's proved
These rules are proved of what the display does with a request once it has been read, and of each tick of the timer. The compiler checks that nothing else moves a pin, writes a row or records a chord. Getting a request from the connection, and its reply back, is only tested, apart from the bytes that are named below.

- **Cursor keys.** Under a settled or failed cell, a key reports the position of that cell's character in the newest text, if it has one, wherever the view is. With reflowing off, that's the key's own row and column added to the view's. A settled cell's pins are exactly that character's pattern. Under a changing cell, a key reports the last character that the cell showed in full.
- **Nearest rows first.** After a tick or a `T` that moved a row's pins, no row nearer a finger has a pin left that can move.
- **Updates.** A row's text is replaced exactly when a write to it has a higher revision, and nothing else changes the text. Pins only move toward the newest text.
- **Power.** A tick moves as many pins as the power allows, or all that can move if that's fewer. `T` gets the power of its count of ticks, and is refused while there's a timer. No other request moves a pin.
- **Fingers and failures.** They stay as callers last set them. A pin that a finger presses on never rises, and a failed cell's pins never move. Every other wrong pin can move.
- **Layout.** With reflowing off, each cell is given the character at its own row and column added to the view's. With it on, each is given just what src/reflow_rules.stet says, and these hold of the text from the view onward:
  - No text is given to a failed cell. Blanks aside, the characters are the source's, in order, and only the end of the text can be missing.
  - A word is only split if it fits on neither the rest of its row nor the next row, which for the bottom row is the top row.
  - Once a source row has begun, it carries on in the very next cell whenever there's room there to finish a word. If each row fits where it was written, nothing moves.
  - A character is only hidden once the rows have run out. From its own row down, a row is only left unused if it has no working cell, or less room for a word than the next row. The others hold part of its source row, or of an earlier one that isn't all blanks.
  - A row of blanks is never laid out on a row other than its own.
  - Adding blanks to the end of any row, even an empty one, never changes which cell any other character is given, or which are hidden.
- **Panning.** Only `N`, `G` and panning chords move the view. `G` puts it at the position given, and `N` where src/pan_rules.stet says. Adding blanks to the end of any row never changes where that is. With reflowing on and a working cell, and not counting blanks as characters:
  - Unless it's refused, forward moves to a later view. A screenful has just the characters from its view up to where forward goes, or all the rest if forward is refused. So while nothing else changes, panning to the end shows each character from the view onward in exactly one screenful, in order.
  - Forward goes to a character, or to the start of that character's row if nothing in the row has a cell.
  - Back goes to an earlier view, whose screenful has every character that it passed over.
- **Panning keys.** On a display that has them, the request that ends a chord of key 9 alone or key 10 alone puts the view just where `N` back or forward would at that moment, or leaves it if `N` would be refused. No other chord moves the view. Keys never take the reader back without key 9, or forward without key 10. On a display without panning keys, pressing and releasing keys changes nothing of its text, view or cells.
- **Chords.** A chord holds just the keys that were pressed, each cursor key with what was above it when it first went down. It's recorded once, under the next number, when its last key comes up, even if it pans. The last 10,000 are kept unchanged.
- **Listeners.** `e` gives the number that a listener asked for, or else the next. Each batch of chords that it's sent has them once each and in order, as they were recorded, in the bytes given above. It only loses chords if it's more than 10,000 behind, and is then told how many. That each batch is sent, and starts where `e` or the last batch left off, is only tested. So "each chord is reported exactly once" is only partly proved.
- **No number is cut short.** Every byte counts in the revisions of `W`, `G` and `s`, the offset of `G`, the chord's number of `E` and `e`, and the count of `T`.
- **Refusals.** Once it has been read, `E` or a request that changes the display or its keys is only refused for a reason in the table above. A change that isn't refused is made.
- **Invalid frames.** Once a frame has been found invalid, nothing more from its connection changes the display or its keys. Finding it invalid is only tested.

The proofs are about calls that return, so they don't rule out a panic. Indexes, arithmetic, `require` lines and the sizes of a frame's fields are checked at run time.

## What's only tested
- That a valid frame is read at all, and as the right request, with its row, cell, key, direction or patterns, whether or not it's the first on its connection.
- That a connection from a web page is closed, and changes nothing.
- That each request is carried out just once and gets its reply, with `o` only for a change that was made, and the right code for a refusal.
- What's carried out when a caller closes its connection, or just its sending side.
- The answers to `I`, `P`, `S` and `V`, including the counts. `V` asks the same proved function as `N` does.
- How long panning back takes.
- That one `T` gives the same pins as that many single ticks.
- The timer's pace, and that it wakes for any request that lets a pin move.
- Keeping a listener's place between batches, waking it for a new chord, and sending it the last ones at a shutdown, whatever it sends meanwhile.
- The options, including that `--pan-keys` is what gives the display its panning keys.
- Timeouts, shutdown, and clients taking turns.

Random scripts of every command are compared with a slow model (src/slow_model.tests), both on the device and byte for byte through the server, with panning keys and without. Other tests pan through random text on damaged displays, or have several callers act at once, and the scripts in test/ run the built program, for the largest sizes, for callers that close early and for shutdowns.
