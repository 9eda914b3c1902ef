# Braille Display Stand-In

This server simulates a multiline braille display, so that you can test software without a real one. Your software sends it rows of dot patterns over TCP, and your tests script a reader's fingers and keys. The display moves only a few pins on each tick, and retries those that a finger holds down. It can reflow words around failed cells, and pan through text that doesn't fit. It reports the pins that are really up, the chords that the reader types, and the place in the text that each cursor key points to.

## Running it
Build the server, and start a display with 2 rows of 12 cells.

    stet build
    tmp/main --port 7000 --rows 2 --columns 12

It prints `listening on 127.0.0.1:7000`, and runs until you press Ctrl-C. In another terminal, run the sample client, which needs a display that has just been started.

    python3 examples/demo.py 7000

The client writes "hello world", breaks a cell, rests a finger on another, and taps a cursor key. It prints this:

    hello world
      |⠓⠑⠇⠇⠕⠀⠺⠕⠗⠇⠙⠀|
      |⠀⠀⠀⠀⠀⠀⠀⠀⠀⠀⠀⠀|
    The r's cell sticks, so the word moves down. A finger is in the way of its w.
      |⠓⠑⠇⠇⠕⠀⠀⠀⠗⠀⠀⠀|
      |⠀⠕⠗⠇⠙⠀⠀⠀⠀⠀⠀⠀|
    The finger lifts.
      |⠓⠑⠇⠇⠕⠀⠀⠀⠗⠀⠀⠀|
      |⠺⠕⠗⠇⠙⠀⠀⠀⠀⠀⠀⠀|
    The cursor key at row 1, column 2 reports source row 0, offset 8.

The server takes these options. It exits with 2 if one is wrong, and with 1 if it can't use the port.

| Option | Default | Meaning |
|-|-|-|
| `--port` | | Where to listen. There's no sign-in, so only this machine can connect |
| `--rows`, `--columns` | 9, 40 | The display's size, up to 32 by 128 |
| `--power` | 8 | How many pins can move in one tick |
| `--tick` | 10ms | How long a tick takes |
| `--manual` | | Tick only when a caller asks, so that tests repeat exactly |
| `--pan-keys` | | Let the reader pan: a chord of key 9 alone pans back, and one of key 10 alone pans forward |

## The protocol
A frame is a letter, a two-byte size and a payload of that size. Numbers are big-endian, and a field is one byte unless its size is in brackets. Rows, columns and offsets count from 0. In a pattern of dots or pins, bit 0 is dot 1 and bit 7 is dot 8, as in Unicode braille.

Each request gets one reply, in order. That's an empty `o` if the table gives none.

| Request | Payload | What it does |
|-|-|-|
| `W` | row, revision (4), up to 4,096 patterns | Replaces a row of the source, if the revision is higher than the row's, which starts at 0 |
| `R` | 1 or 0 | Turns reflowing on or off. With it on, text that wraps may use a row that's empty or all blanks |
| `N` | 1 or 0 | Pans forward or back |
| `G` | source row, offset (2), revision (4) | Puts the view there, so a caller can follow its focus or a cursor request. The revision has to be exactly the row's |
| `B` | row, column, 1 or 0 | Breaks or repairs a cell |
| `F` | row, column, pins | Puts a finger on a cell, pressing on those pins. A light touch is 0 |
| `L` | row, column | Lifts any finger from a cell |
| `D`, `U` | key, or else row and column | Presses or releases a key, or a cell's cursor key. Keys 0 to 7 are the dots, 8 is space, and 9 to 15 are function keys |
| `A` | | Releases all keys |
| `T` | count (2) | Runs that many ticks, under `--manual` |
| `I` | | Replies `i`: rows, columns, power (2) |
| `P` | | Replies `p`: the pins that are really up, for each cell in reading order |
| `S` | | Replies `s`: pins waiting for power (2), pins held down (2), characters with no working cell to show them (4), and each row's revision (4) |
| `V` | | Replies `v`: the view's row and offset (2), then the row and offset (2) that panning forward would go to, or 255 and 0 if it would be refused |
| `E` | nothing, or a chord's number (8) | Listens for chords from now on, or from that number. Replies `e`: the first number (8) |

A refused request changes nothing, and gets an `x` with a code:

| Code | Reason |
|-|-|
| 1 | The frame isn't one of those above. The connection is then closed, and nothing that follows is carried out |
| 2 | There's no such row or cell, the offset is over 4,095, or the chord's number is in the future |
| 3 | The row already has that revision, or a higher one. For `G`, it has any other revision |
| 4 | `T` needs `--manual` |
| 5, 6 | The key is already down, or isn't down |
| 7 | The chord already has 128 cursor keys |
| 8 | The server is shutting down, so it only answers `I`, `P`, `S`, `V` and `E` |
| 9 | There's nowhere to pan |

### The view
The display shows the source from its view, which is a source row and offset that all connections share. It starts at (0, 0), and only `N`, `G` and the panning keys move it. With reflowing on, the text is laid out as though the source began there, and panning moves by a screenful. With it off, panning moves all rows sideways by the display's width.

With `--pan-keys`, a chord of key 9 alone pans back, and a chord of key 10 alone pans forward. When `U` or `A` ends the chord, the view goes where `N` would take it, before that request is answered. If there's nowhere to pan, the view stays and the request still gets `o`. Listeners are sent a panning chord like any other.

Cursor requests give positions in the whole source, and the count of characters with no cell includes those before the view.

### Chords and cursor requests
A chord is every key that's pressed from when one goes down until all are up again. Chords are numbered from 0, and the last 10,000 are kept. To get each exactly once across a reconnection, listen from the number after the last that you saw. A listener is sent these between its replies:

| Notice | Payload |
|-|-|
| `c` | The chord's number (8), its keys (2) with bit n for key n, and a cursor request (10) for each of its cursor keys |
| `l` | How many chords (8) were lost, because the listener fell more than 10,000 behind |

A cursor request is the key's row and column, the condition of the cell above it, and that cell's source row, offset (2) and revision (4). The condition is 0 for settled, 1 for changing and 2 for failed. A changing cell gives the last character that it showed in full. The source row is 255 for a cell with no text.

NOTES.md has the finer rules, such as where reflowing puts each word.

## Limits that can trip up a test
- **All connections share one display, and nothing is saved.** A restart gives a fresh display. Chord numbers then start at 0 again, and a listener that comes back gets no notice of that.
- **A request is only sure to be carried out once you've read its reply.** To end a script safely, read every reply before you close. Or close just your sending side (`shutdown(SHUT_WR)`) and read to the end, and every whole frame is carried out and answered as usual. If you close outright with replies unread, the script may be cut short without warning. What's carried out is then some first part of it, in order, with no gap and no part of a frame.
- **A key stays down when its connection closes.** No chord ends, and so no key pans, until it's released, which `A` does.
- **A finger stays too, and `A` doesn't lift it.** If a dropped connection left one on all pins of (0, 0), the next caller's "cart" shows as " art". `S` counts the held pins, but no request says where the fingers are. Send `L` for each cell that may have one.
- **Code 3 doesn't tell a repeat from a lost write.** If two callers write a row with the same revision, the loser gets code 3, and so does the winner if it retries. No request reads the text back, so callers that share a row have to share its numbering.
- **Shorter text can leave the display blank.** A write doesn't move the view, even if the view is then past the end of the text. Move it back with `N` or `G`.
- **A stuck letter can join a word.** With reflowing on, let "cart" settle, break the cell of its r, and write "ca". The pins form "car", and `S` counts nothing as waiting, held or hidden.
- **Just after a pan, a cursor key can name a word that the reader hasn't felt.** When three cells pan from "cat" to "bad", the middle one already has its pattern. So its key reports the a of "bad", as settled, while the pins still form "cat".
- **Software that answers the panning keys with `N` pans twice** under `--pan-keys`. Nothing in the protocol tells it that the display pans by itself.
- **The timer can run slow, and lost time isn't made up.** For an exact count of ticks, use `--manual`.
- **With reflowing on, panning back holds up the timer and other callers,** whether it's by `N` or by key 9, since it measures the text from its start. At the largest sizes that takes a few milliseconds. With the worst pattern of failed cells that was tried, it has taken from 0.3 to 0.8 seconds.

## What's proved, and what's only tested
`stet prove` proves these rules of what the display does with a request once it has been read, and of each tick of the timer. The proofs are about calls that return, so they don't rule out a panic.

- **Cursor keys.** Under a settled or failed cell, a key reports the position of the character that the cell was given, if any. Under a changing cell, it reports the last character that the cell showed in full.
- **Pins.** A tick moves as many pins as the power allows, or all that can move, and the rows nearest a finger go first. A pin that a finger presses on never rises, and a failed cell's pins never move.
- **Updates.** A row's text is replaced exactly when a write to it has a higher revision, and pins only move toward the newest text.
- **Reflowing.** No text is given to a failed cell. Blanks aside, the cells are given the source's characters in order from the view, and only the end can be missing. A word is only split if it fits on neither the rest of its row nor the next.
- **Panning.** Only `N`, `G` and panning chords move the view, and a panning chord goes where `N` would. With reflowing on, a working cell and nothing else changing, panning to the end gives each character from the view onward a cell exactly once, blanks aside, and panning back skips none.
- **Chords.** A chord holds just the keys that were pressed, and is recorded once. Each batch that a listener is sent has its chords once each and in order.

There are finer claims too, which `stet prove --list-claims` lists. Whatever they don't cover is at most tested. In particular:
- It's only tested that each frame is read as the right request, is carried out once and gets the right reply. That includes the answers to `I`, `P`, `S` and `V`.
- It's only tested that each batch of chords is sent, and starts where the last one ended. So "each chord is reported exactly once" is only partly proved.
- The timer's pace and waking, the options, timeouts, early closes, shutdowns and keeping web pages out are only tested.

`stet test --scripts` runs the tests. They compare random scripts with a slow model, have several callers act at once, and run the built program at its largest sizes.
