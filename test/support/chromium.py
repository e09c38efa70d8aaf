"""Just enough of Chromium's DevTools protocol to work one tab, over a pipe."""
import contextlib
import fcntl
import json
import os
import shutil
import signal
import subprocess
import time

NAMES = ["chrome-headless-shell", "chromium", "chromium-browser", "google-chrome"]


def find():
    """Where Chromium is, or None."""
    given = [os.environ.get("CHROME_PATH"), os.environ.get("CHROME")]
    return next(filter(None, given + [shutil.which(name) for name in NAMES]), None)


class Tab:
    def __init__(self, program, profile):
        their_input, our_output = os.pipe()
        our_input, their_output = os.pipe()

        # Chromium reads descriptor 3 and writes 4. Either may be one of the pipes' ends already.
        def place_pipes():
            ends = [fcntl.fcntl(end, fcntl.F_DUPFD, 10) for end in (their_input, their_output)]
            os.dup2(ends[0], 3)
            os.dup2(ends[1], 4)

        flags = ["--headless", "--remote-debugging-pipe", "--disable-background-networking"]
        flags += ["--force-color-profile=srgb", f"--user-data-dir={profile}"]
        if os.geteuid() == 0:
            flags.append("--no-sandbox")  # It won't start as root otherwise.

        self.process = subprocess.Popen(
            [program, *flags],
            preexec_fn=place_pipes,
            close_fds=False,
            stdout=subprocess.DEVNULL,
            stderr=subprocess.DEVNULL,
        )
        os.close(their_input)
        os.close(their_output)
        self.input, self.output = our_input, os.fdopen(our_output, "wb")
        self.unread, self.last_id, self.session = b"", 0, {}

    def __enter__(self):
        target = self.send("Target.createTarget", url="about:blank")
        self.session = self.send("Target.attachToTarget", flatten=True, **target)
        self.send("Emulation.setFocusEmulationEnabled", enabled=True)
        return self

    def __exit__(self, *_):
        self.output.close()  # It quits when its pipe closes.
        try:
            self.process.wait(10)
        finally:
            self.process.kill()

    def crash(self):
        """Kills each of this browser's processes, so that none can finish what it was writing."""
        self.session = {}
        for process in self.send("SystemInfo.getProcessInfo")["processInfo"]:
            with contextlib.suppress(ProcessLookupError):
                os.kill(process["id"], signal.SIGKILL)

    def send(self, method, **params):
        self.last_id += 1
        call = {"id": self.last_id, "method": method, "params": params, **self.session}
        self.output.write(json.dumps(call).encode() + b"\0")
        self.output.flush()
        while (reply := self.receive()).get("id") != self.last_id:
            pass

        if "error" in reply:
            raise RuntimeError(f"{method}: {reply['error']}")
        return reply["result"]

    def receive(self):
        while b"\0" not in self.unread:
            more = os.read(self.input, 1 << 20)
            if not more:
                raise RuntimeError("Chromium has quit")
            self.unread += more

        message, _, self.unread = self.unread.partition(b"\0")
        return json.loads(message)

    def run(self, code):
        """Runs JavaScript in the page, and gives its value once that's ready."""
        options = {"awaitPromise": True, "returnByValue": True}
        reply = self.send("Runtime.evaluate", expression=code, **options)
        if "exceptionDetails" in reply:
            raise RuntimeError(reply["result"].get("description", reply))
        return reply["result"].get("value")

    def visit(self, address):
        self.send("Page.navigate", url=address)

    def wait_for(self, selector):
        wait_until(selector, lambda: self.run(f"!!document.querySelector({json.dumps(selector)})"))

    def click(self, label):
        self.run(f"""
            [...document.querySelectorAll("a, button")]
              .find(it => (it.ariaLabel ?? it.textContent).trim() == {json.dumps(label)})
              .click()
        """)

    def press(self, key):
        for kind in ["keyDown", "keyUp"]:
            self.send("Input.dispatchKeyEvent", type=kind, key=key, code=key)


def wait_until(awaited, condition):
    deadline = time.monotonic() + 30
    while not condition():
        if time.monotonic() > deadline:
            raise TimeoutError(f"waited in vain for {awaited}")
        time.sleep(0.02)
