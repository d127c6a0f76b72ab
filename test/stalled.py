#!/usr/bin/env python3
# Stops the built program while its terminal takes no output, as a frozen window or link doesn't.
# A simulated terminal never stalls, so this needs a real one.
import fcntl, json, os, pathlib, pty, select, signal, struct, subprocess, sys, termios, time

BASELINE = pathlib.Path(__file__).resolve().parent.parent / "examples" / "baseline.json"
PATIENCE = 30


def wait_until(what, is_done):
    deadline = time.monotonic() + PATIENCE
    while not is_done():
        if time.monotonic() > deadline:
            sys.exit(f"gave up waiting until {what}")
        time.sleep(0.005)


class Editor:
    def __init__(self, folder):
        self.folder, self.output = pathlib.Path(folder), b""
        self.window, self.terminal = pty.openpty()
        fcntl.ioctl(self.window, termios.TIOCSWINSZ, struct.pack("HHHH", 24, 80, 0, 0))
        self.process = subprocess.Popen(
            [os.environ["PROGRAM"], BASELINE, folder],
            stdin=self.terminal, stdout=self.terminal, stderr=self.terminal,
            start_new_session=True,
        )

    def type(self, keys):
        os.write(self.window, keys)

    def shows(self, text):
        while select.select([self.window], [], [], 0)[0]:
            self.output += os.read(self.window, 65536)
        return text in self.output


# Nobody reads the screen, and it's redrawn until the terminal's buffer is full.
def stall_within_a_frame(editor):
    def is_full():
        editor.type(b"d")
        return not select.select([], [editor.terminal], [], 0.2)[1]

    wait_until("the terminal is full", is_full)


def check(stall, stop):
    editor = Editor(f"{stall.__name__}-{stop.name}")
    try:
        wait_until("it starts", lambda: editor.shows(b"Pressure"))
        editor.type(b">")
        wait_until("the edit is shown", lambda: editor.shows(b"Raised"))
        stall(editor)
        editor.process.send_signal(stop)

        # The terminal may never recover, so the changes can't wait for it.
        kept = editor.folder / "unsaved-1.json"
        wait_until(f"{kept} is written", kept.exists)
        assert json.loads(kept.read_text())["cells"][0][0] == 1
    finally:
        editor.process.kill()
        editor.process.wait()


check(stall_within_a_frame, signal.SIGTERM)
