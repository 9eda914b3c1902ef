# Reviews

## 2027-01-08, at a59be7f

### Bugs
One was found, and it's minor, since it takes one revision in four billion.

**1. A valid write with revision 554,869,826 is dropped if it's a connection's first request.**
- **Input.** Start `tmp/main --port 7000 --manual`. On a new connection, send `57 00 06 00 21 12 a4 42 01`, in hex. That's `W` to row 0, with revision 0x2112A442 and one pattern.
- **Right answer.** `o`, and row 0 then has that text and revision. README.md says that each request gets one reply, and NOTES.md that all four bytes of a revision count.
- **What it did.** It closed the connection with no reply, and `S` on another connection still gave revision 0. Every retry on a new connection did the same, as did the other rows and sizes that were tried. The revisions on either side are accepted, and so is this one if the connection has sent `I` first.

### For the owner to decide
README.md or NOTES.md names each of these. Each was tried, and could hurt a user.
- **A listener can miss chords across a restart, without being told.** After a fresh start and five chords, a listener that resumes from its old place of 3 gets chords 3 and 4, and no word of 0 to 2.
- **A key that a dropped connection left down stops the panning keys.** Press key 0, and close that connection. Three taps of key 10 from another then move nothing and report no chord, since the chord doesn't end until someone releases key 0 or sends `A`.
- **Software that answers the panning keys with `N` skips a screenful.** With `--pan-keys --rows 1 --columns 2`, reflowing on and "aa bb cc", key 10 and the listener's `N` go from (0, 0) to (0, 6), past "bb". Neither `I` nor the chord tells the software that the display pans by itself.
- **Shorter text can leave the reader with a blank display.** Go on, and rewrite that row as "aa". The view stays at (0, 6), and all pins go down, until the view is moved back.
- **Panning back can hold everyone up for longer than README.md's quarter of a second.** It took 0.6 to 0.8 seconds here. Use 32 by 128 with reflowing on, and fail each odd column, except column 127 of the odd rows. Fill each row with "aa " 1,365 times, go to (31, 4095), and tap key 9. With no failed cells it took 4 ms.

### What was tried, and held
- A million requests over 481 small displays, from two connections with a listener, against a new model of README.md and NOTES.md. They covered every command, damaged displays, large revisions, and panning keys on and off. Every reply and chord agreed, byte for byte.
- Eight callers tapping key 10 at once (one pan for each chord), 800 listeners, and 10,050 chords of 128 cursor keys (41 MB of memory, and 50 reported lost).
- Shutdowns during a script of panning chords, and with listeners 10,000 chords behind that began to read up to 2.5 seconds late. No accepted chord was lost.
- Half-closed connections, a bad frame in a long script, the 60-second timeouts, the timer's pace, and options at and past their limits.
- First requests of every size, with random patterns or ones that look like HTTP or frames. Real HTTP is closed without code 1, which is the server library's way.

## 2027-01-08, second review, at 6e94bcf
The code hasn't changed since the review above, so its bug is still open.

### Bugs
One more was found. It's minor, since it takes a listener that's thousands of chords behind at a shutdown.

**1. A listener that sends a request just over 2 seconds into a shutdown loses its last chords.**
- **Input.** Start `tmp/main --port 7000 --manual`. On one connection send `E`, read `e`, and stop reading. On another, tap key 0 10,000 times, and read every `o`. Send the server SIGTERM. After 2.3 seconds, send `S` from the listener, and at once read to the end.
- **Right answer.** All 10,000 chords. NOTES.md says that at a shutdown a listener is sent every chord that has ended, if it reads them within about 3 seconds, and rule 4 that each is reported exactly once. It can't come back for them after a restart.
- **What it did.** In ten runs of ten, the listener got 8,423 to 8,823 chords and then a reset, with no `l`. The server exited with 0. Without the `S`, or with it at 1.8 seconds, all 10,000 came in every run.
- **Other ways to see it.** A listener that reads 100 chords every 25 ms from the signal on gets all 10,000 in 2.5 seconds. If it also sends `S` after each 100, it lost 294 to 1,788 in nine runs of ten. With chords of 128 cursor keys, being 100 behind was enough to lose 12.

### For the owner to decide
Each was tried, and could hurt a user. README.md or NOTES.md gives the rule behind all but the first.
- **A script that's sent and closed without reading its replies may be only partly carried out.** Of 1,000 taps sent a frame at a time, as few as 529 made chords, and a script of 100 once stopped with its key down. Of 32 full rows sent at once, the last two were often not written. A caller has to read its replies before it closes, and README.md doesn't say so.
- **Just after a pan, a cursor key can name a word that the reader hasn't felt.** With `--manual --rows 1 --columns 3` and reflowing on, write "cat bad", tick until it settles, and pan forward. The pins still form "cat", and the keys under "c" and "t" give offsets 0 and 2, as changing. But the key under "a" gives offset 5, in "bad", as settled, since both words have the same pattern there.
- **A failed cell's stuck letter can join a reflowed word.** With 1 by 8 and reflowing on, let "cart" settle, fail column 2, and write "ca". The pins form "car", and `S` gives nothing waiting or hidden.
- **A finger that a dropped connection left behind spoils the next caller's text.** Put one on all pins of (0, 0), and close. The next caller's "cart" shows as " art", even after `A`. `S` counts the held pins, but no request says where fingers are or lifts them all.
- **Code 3 doesn't tell a repeat from a lost write.** Two callers write different texts to a row with revision 1. The loser gets 3, and so does the winner if it retries, and no request reads the source back. One write with the highest revision also locks that row for everyone until a restart.

### What was tried, and held
- 9,000 steps of English prose on 60 large displays, up to 32 by 128 and with up to half of their cells failed, against a new model. The pins, counts, views, both ways of panning and the cursor requests all agreed.
- Connections that outlast the 60-second timeout: listeners that were silent before or after a split frame, frames sent a byte every 5 seconds, streams that never end on a frame's edge, and a listener that read slowly for two minutes.
- 1.5 million chords to one listener, and then 30,000 listeners that closed or reset. None of the chords was lost, and memory stayed under 5 MB.
- The timer beside slow pans and 32 busy callers, and after the process was paused. It made up no lost time.
- Shutdowns by SIGINT, with a listener halfway through a frame, and with a listener that was sending the script itself.
- A second copy on the same port, a restart on it after a kill, oddly written options, and examples/demo.py.
