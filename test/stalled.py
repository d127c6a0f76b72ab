#!/usr/bin/env python3
# Stops the built program while its terminal takes no output, as a frozen window or link doesn't.
# A simulated terminal never stalls, so this needs a real one.
import fcntl, json, os, pathlib, pty, resource, select, signal, struct, subprocess, sys
import termios, time

BASELINE = pathlib.Path(__file__).resolve().parent.parent / "examples" / "baseline.json"
PATIENCE = 30
SIGNALS = signal.SIGTERM, signal.SIGINT, signal.SIGHUP, signal.SIGQUIT
FULL_SCREEN, BRACKETED_PASTE = b"\x1b[?1049", b"\x1b[?2004"


def wait_until(what, is_done):
    deadline = time.monotonic() + PATIENCE
    while not is_done():
        if time.monotonic() > deadline:
            sys.exit(f"gave up waiting until {what}")
        time.sleep(0.005)


class Editor:
    def __init__(self, folder):
        self.folder, self.output = pathlib.Path(folder), b""
        self.window, self.terminal = pty.openpty()
        fcntl.ioctl(self.window, termios.TIOCSWINSZ, struct.pack("HHHH", 24, 80, 0, 0))
        self.process = subprocess.Popen(
            [os.environ["PROGRAM"], BASELINE, folder],
            stdin=self.terminal, stdout=self.terminal, stderr=self.terminal,
            start_new_session=True,
        )

    def type(self, keys):
        os.write(self.window, keys)

    def shows(self, text):
        while select.select([self.window], [], [], 0)[0]:
            self.output += os.read(self.window, 65536)
        return text in self.output


def stall_while_idle(editor):
    time.sleep(0.2)  # for the last frame to end
    termios.tcflow(editor.terminal, termios.TCOOFF)


def stall_before_a_frame(editor):
    stall_while_idle(editor)
    editor.type(b"d")
    time.sleep(0.2)


# Nobody reads the screen, and it's redrawn until the terminal's buffer is full.
def stall_within_a_frame(editor):
    def is_full():
        editor.type(b"d")
        return not select.select([], [editor.terminal], [], 0.2)[1]

    wait_until("the terminal is full", is_full)


# `stop` is a signal, or else a key.
def check(stall, stop, exit_code):
    editor = Editor(f"{stall.__name__}{exit_code}")
    try:
        wait_until("it starts", lambda: editor.shows(b"Pressure"))
        editor.type(b">")
        wait_until("the edit is shown", lambda: editor.shows(b"Raised"))
        stall(editor)
        if isinstance(stop, bytes):
            editor.type(stop)
        else:
            editor.process.send_signal(stop)

        # The terminal may never recover, so the changes can't wait for it.
        kept = editor.folder / "unsaved-1.json"
        wait_until(f"{kept} is written", kept.exists)
        assert json.loads(kept.read_text())["cells"][0][0] == 1

        # If it does recover, it's put back as it was, and told where the changes are.
        termios.tcflow(editor.terminal, termios.TCOON)
        wait_until("the file is named", lambda: editor.shows(bytes(kept)))
        assert editor.process.wait(PATIENCE) == exit_code
        assert os.listdir(editor.folder) == [kept.name]
        for mode in FULL_SCREEN, BRACKETED_PASTE:
            assert editor.output.rfind(mode + b"l") > editor.output.rfind(mode + b"h")
        assert editor.output.rfind(bytes(kept)) > editor.output.rfind(FULL_SCREEN + b"l")
    finally:
        editor.process.kill()
        editor.process.wait()


# The editor mustn't inherit a signal as ignored, or dump core at SIGQUIT.
for stop in SIGNALS:
    signal.signal(stop, signal.SIG_DFL)
resource.setrlimit(resource.RLIMIT_CORE, (0, 0))

check(stall_while_idle, b"\x03", 130)
for stall in stall_while_idle, stall_before_a_frame, stall_within_a_frame:
    for stop in SIGNALS:
        check(stall, stop, -stop)
