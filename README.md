# Braille Display Stand-In

A simulated multiline braille display, which callers drive with binary frames over TCP.

    stet build
    tmp/main --port 7000
