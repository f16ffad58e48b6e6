#!/usr/bin/env python3
# Watches the walrus on a real terminal, which holds back a half-typed line and makes a signal of
# Ctrl-C.
import fcntl, os, select, signal, struct, subprocess, termios, time
from concurrent.futures import ThreadPoolExecutor

QUESTION, MENU = "What are they drawing?", "Type r (replay"


class Spectator:
    def __init__(self):
        self.keyboard, self.terminal = os.openpty()
        fcntl.ioctl(self.terminal, termios.TIOCSWINSZ, struct.pack("HHHH", 24, 80, 0, 0))

        # These aren't the usual settings, so that resetting them wouldn't pass for restoring them.
        self.settings = termios.tcgetattr(self.terminal)
        self.settings[6][termios.VERASE] = b"\b"
        self.settings[0] &= ~termios.IXON
        termios.tcsetattr(self.terminal, termios.TCSANOW, self.settings)

        def take_terminal():
            signal.signal(signal.SIGINT, signal.SIG_DFL)
            fcntl.ioctl(0, termios.TIOCSCTTY, 0)

        self.unread = b""
        self.program = subprocess.Popen(
            [os.environ["PROGRAM"], "--speed", "10", "--color", "off"],
            stdin=self.terminal, stdout=self.terminal, env={**os.environ, "TERM": "xterm"},
            start_new_session=True, preexec_fn=take_terminal)

    def __enter__(self):
        return self

    def __exit__(self, *_):
        self.program.kill()
        self.program.wait()

    def watch(self):
        if select.select([self.keyboard], [], [], 0.02)[0]:
            self.unread += os.read(self.keyboard, 65536)

    def types(self, keys, after):
        deadline = time.monotonic() + 30
        while after.encode() not in self.unread:
            assert time.monotonic() < deadline, f"never saw {after!r}"
            self.watch()
        self.unread = self.unread.split(after.encode(), 1)[1]
        os.write(self.keyboard, keys.encode())

    def leaves_with(self, status):
        deadline = time.monotonic() + 30
        while self.program.poll() is None:
            assert time.monotonic() < deadline, "it didn't stop"
            self.watch()
        assert self.program.returncode == status, self.program.returncode
        assert termios.tcgetattr(self.terminal) == self.settings


def fidget(stray):
    with Spectator() as me:
        me.types(stray, after="Good afternoon")
        me.types("hint\r", after=QUESTION)
        me.types("walruz\bs\r", after="Dougal cracks. It's an animal: W*****")
        me.types(stray, after="The final stone.")
        me.types("r\r", after="You guessed it! Agnes knows exactly who talked.")
        me.types(stray, after="The replay, with the wax showing.")
        me.types("q\r", after=MENU)
        me.leaves_with(0)


def interrupt(caption):
    with Spectator() as me:
        if caption == "The final stone.":
            me.types("walrus\r", after=QUESTION)
        me.types("\x03", after=caption)
        me.leaves_with(-signal.SIGINT)
        assert QUESTION.encode() not in me.unread and MENU.encode() not in me.unread


with ThreadPoolExecutor(8) as pool:
    # A letter, an arrow, whole lines, Ctrl-D, and more than a terminal holds at once.
    strays = pool.map(fidget, ["q", "\x1b[C", "owl\r\r", "\x04", "owl\r" * 1500 + "x"])
    stops = pool.map(interrupt, ["Good afternoon", QUESTION, "The final stone."])
    list(strays), list(stops)
