"""Drives the built site in a real Chromium, for what a page test can't show."""
import fcntl
import functools
import http.server
import json
import os
import select
import shutil
import signal
import subprocess
import tempfile
import threading
import time

# Only a hang takes this many seconds, even on a busy machine.
PATIENCE = 90


class Files(http.server.SimpleHTTPRequestHandler):
    def log_message(self, *_):
        pass


class Browser:
    """A browser with a new profile, and a server for the site that's in SITE."""

    def __init__(self, *flags):
        files = functools.partial(Files, directory=os.environ["SITE"])
        self.server = http.server.ThreadingHTTPServer(("127.0.0.1", 0), files)
        threading.Thread(target=self.server.serve_forever, daemon=True).start()
        self.address = f"http://127.0.0.1:{self.server.server_port}/"
        self.profile = tempfile.mkdtemp()
        self.unread, self.calls = b"", 0

        # Chromium reads commands from descriptor 3, and answers on 4.
        (its_input, self.commands), (self.answers, its_output) = os.pipe(), os.pipe()
        ends = [fcntl.fcntl(end, fcntl.F_DUPFD, 10) for end in (its_input, its_output)]
        program = os.environ.get("CHROME_PATH") or shutil.which("chromium")
        self.process = subprocess.Popen(
            ["bash", "-c", f'exec "$@" 3<&{ends[0]} 4>&{ends[1]}', "-", program, "--headless",
             "--no-sandbox", "--remote-debugging-pipe", "--mute-audio", "--disable-dev-shm-usage",
             "--disable-background-networking", f"--user-data-dir={self.profile}", *flags],
            pass_fds=ends, stdout=subprocess.DEVNULL, stderr=subprocess.DEVNULL,
            start_new_session=True)
        for end in (its_input, its_output, *ends):
            os.close(end)

    def __enter__(self):
        return self

    def __exit__(self, *_):
        os.killpg(self.process.pid, signal.SIGKILL)
        self.process.wait()
        self.server.shutdown()
        shutil.rmtree(self.profile, ignore_errors=True)

    def call(self, method, session=None, **params):
        self.calls += 1
        command = {"id": self.calls, "method": method, "params": params}
        if session:
            command["sessionId"] = session
        os.write(self.commands, json.dumps(command).encode() + b"\0")
        while True:
            while b"\0" not in self.unread:
                assert select.select([self.answers], [], [], PATIENCE)[0], f"{method} hung"
                more = os.read(self.answers, 1 << 20)
                assert more, "Chromium has stopped"
                self.unread += more
            message, self.unread = self.unread.split(b"\0", 1)
            answer = json.loads(message)
            if answer.get("id") == self.calls:
                assert "error" not in answer, answer
                return answer["result"]


class Window:
    """A window that stays showing beside the others. `shelf` is a save for it to open."""

    def __init__(self, browser, width=1000, height=620, shelf=None):
        target = browser.call("Target.createTarget", url="about:blank", newWindow=True)
        self.target = target["targetId"]
        attached = browser.call("Target.attachToTarget", targetId=self.target, flatten=True)
        self.call = functools.partial(browser.call, session=attached["sessionId"])
        self.call("Emulation.setDeviceMetricsOverride",
                  width=width, height=height, deviceScaleFactor=1, mobile=False)
        if shelf:
            self.call("Page.navigate", url=browser.address + "no-such-page")
            self.wait_for("location.port != ''")
            self.run(f"localStorage.shelf = {json.dumps(json.dumps(shelf))}")
        self.call("Page.navigate", url=browser.address)
        self.wait_for("!!document.querySelector('#stage')")

    def run(self, script):
        answer = self.call(
            "Runtime.evaluate", expression=script, returnByValue=True, awaitPromise=True)
        assert "exceptionDetails" not in answer, answer
        return answer["result"].get("value")

    def wait_for(self, condition):
        deadline = time.monotonic() + PATIENCE
        while not self.run(condition):
            assert time.monotonic() < deadline, f"never true: {condition}"
            time.sleep(0.05)

    def reload(self):
        self.run("window.isOld = true")
        self.call("Page.reload")
        self.wait_for("!window.isOld && !!document.querySelector('#stage')")

    def click(self, label):
        button = f"""[...document.querySelectorAll('button:enabled')].find(
            it => (it.ariaLabel ?? it.textContent).trim().startsWith({json.dumps(label)}))"""
        self.wait_for(f"!!{button}")
        self.run(f"{button}.click()")

    def text(self, selector):
        return self.run(f"document.querySelector({json.dumps(selector)})?.textContent ?? ''")

    def make_shard_lie_still(self):
        """It has to be from the lower half of the pot."""
        for _ in range(24):
            advice = self.text(".advice")
            if "It rocks" not in advice:
                return
            is_askew = "Spin it" in advice or "upside down" in advice
            self.click("Spin left" if is_askew else "Slide down")
        raise AssertionError(f"the shard never lay still: {advice}")
