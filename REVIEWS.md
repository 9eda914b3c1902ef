# Reviews

## 2027-01-08, at a59be7f

### Bugs
One was found, and it's minor, since it takes one revision in four billion.

**1. A valid write with revision 554,869,826 is dropped if it's a connection's first request.**
- **Input.** Start `tmp/main --port 7000 --manual`. On a new connection, send `57 00 06 00 21 12 a4 42 01`, in hex. That's `W` to row 0, with revision 0x2112A442 and one pattern.
- **Right answer.** `o`, and row 0 then has that text and revision. README.md says that each request gets one reply, and NOTES.md that all four bytes of a revision count.
- **What it did.** It closed the connection with no reply, and `S` on another connection still gave revision 0. Every retry on a new connection did the same, as did the other rows and sizes that were tried. The revisions on either side are accepted, and so is this one if the connection has sent `I` first.

### For the owner to decide
README.md or NOTES.md names each of these. Each was tried, and could hurt a user.
- **A listener can miss chords across a restart, without being told.** After a fresh start and five chords, a listener that resumes from its old place of 3 gets chords 3 and 4, and no word of 0 to 2.
- **A key that a dropped connection left down stops the panning keys.** Press key 0, and close that connection. Three taps of key 10 from another then move nothing and report no chord, since the chord doesn't end until someone releases key 0 or sends `A`.
- **Software that answers the panning keys with `N` skips a screenful.** With `--pan-keys --rows 1 --columns 2`, reflowing on and "aa bb cc", key 10 and the listener's `N` go from (0, 0) to (0, 6), past "bb". Neither `I` nor the chord tells the software that the display pans by itself.
- **Shorter text can leave the reader with a blank display.** Go on, and rewrite that row as "aa". The view stays at (0, 6), and all pins go down, until the view is moved back.
- **Panning back can hold everyone up for longer than README.md's quarter of a second.** It took 0.6 to 0.8 seconds here. Use 32 by 128 with reflowing on, and fail each odd column, except column 127 of the odd rows. Fill each row with "aa " 1,365 times, go to (31, 4095), and tap key 9. With no failed cells it took 4 ms.

### What was tried, and held
- A million requests over 481 small displays, from two connections with a listener, against a new model of README.md and NOTES.md. They covered every command, damaged displays, large revisions, and panning keys on and off. Every reply and chord agreed, byte for byte.
- Eight callers tapping key 10 at once (one pan for each chord), 800 listeners, and 10,050 chords of 128 cursor keys (41 MB of memory, and 50 reported lost).
- Shutdowns during a script of panning chords, and with listeners 10,000 chords behind that began to read up to 2.5 seconds late. No accepted chord was lost.
- Half-closed connections, a bad frame in a long script, the 60-second timeouts, the timer's pace, and options at and past their limits.
- First requests of every size, with random patterns or ones that look like HTTP or frames. Real HTTP is closed without code 1, which is the server library's way.
