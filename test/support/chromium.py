"""Drives the built page in Chromium. A page test can't act while a file is being read, since each
of its steps waits for that, so here each read waits until it's allowed."""
import contextlib, functools, http.server, json, os, pathlib, shutil, subprocess, tempfile
import threading, time

HOLD_READS = """
  window.reads = { allowed: 0, held: [], running: 0 };
  for (const method of ["arrayBuffer", "bytes", "text"]) {
    const read = Blob.prototype[method];
    File.prototype[method] = async function () {
      while (reads.allowed == 0) await new Promise(resume => reads.held.push(resume));
      reads.allowed -= 1;
      reads.running += 1;
      return read.call(this).finally(() => reads.running -= 1);
    };
  }
"""


class Tab:
    def __init__(self, commands, replies, address, folder):
        self.commands, self.replies, self.address, self.folder = commands, replies, address, folder
        self.unread, self.sent, self.session = b"", 0, {}
        target = self.call("Target.createTarget", url="about:blank")
        self.session = self.call("Target.attachToTarget", flatten=True, **target)
        self.call("Page.enable")
        self.call("Page.addScriptToEvaluateOnNewDocument", source=HOLD_READS)

    def call(self, method, **params):
        self.sent += 1
        message = {"id": self.sent, "method": method, "params": params, **self.session}
        self.commands.write(json.dumps(message).encode() + b"\0")
        self.commands.flush()
        while True:
            while b"\0" not in self.unread:
                more = self.replies.read(65536)
                assert more, "Chromium has stopped"
                self.unread += more
            line, self.unread = self.unread.split(b"\0", 1)
            reply = json.loads(line)
            if reply.get("id") == self.sent:
                assert "error" not in reply, reply
                return reply["result"]

    def run(self, script):
        result = self.call("Runtime.evaluate", expression=script, returnByValue=True, awaitPromise=True)
        assert "exceptionDetails" not in result, result
        return result["result"].get("value")

    def until(self, condition, wanted):
        deadline = time.monotonic() + 90
        while not condition():
            assert time.monotonic() < deadline, f"never saw {wanted}, but:\n{self.screen()[-500:]}"
            time.sleep(0.02)

    def screen(self):
        return self.run("document.body?.innerText ?? ''")

    def has(self, selector):
        return self.run(f"!!document.querySelector({json.dumps(selector)})")

    def wait_for(self, text):
        self.until(lambda: text in self.screen(), repr(text))

    def start_afresh(self):
        self.call("Page.navigate", url="about:blank")
        self.call("Storage.clearDataForOrigin", origin=self.address, storageTypes="all")
        self.call("Page.navigate", url=self.address)
        self.wait_for("Paste letters")

    def click(self, selector):
        self.run(f"document.querySelector({json.dumps(selector)}).click()")

    def press(self, key):
        code, text = {"Enter": (13, "\r"), "Escape": (27, "")}[key]
        for kind in ["keyDown", "keyUp"]:
            self.call("Input.dispatchKeyEvent", type=kind, key=key, windowsVirtualKeyCode=code, text=text)

    def choose(self, files):
        """Chooses these files, whose contents are given by their names, from a new folder."""
        folder = pathlib.Path(tempfile.mkdtemp(dir=self.folder))
        for name, contents in files.items():
            (folder / name).write_bytes(contents)
        field = self.call("Runtime.evaluate", expression="document.querySelector('dialog [type=file]')")
        paths = [str(folder / name) for name in files]
        self.call("DOM.setFileInputFiles", files=paths, objectId=field["result"]["objectId"])

    def allow_reads(self, count):
        self.run(f"reads.allowed += {count}; reads.held.splice(0).forEach(resume => resume())")

    def is_read_held(self):
        return self.run("reads.held.length > 0")

    def finish_a_read(self):
        if self.is_read_held():
            self.allow_reads(1)
            self.until(lambda: self.run("reads.running == 0"), "the read end")
            self.settle()

    def settle(self):
        self.run("new Promise(done => requestAnimationFrame(() => setTimeout(done)))")


class QuietHandler(http.server.SimpleHTTPRequestHandler):
    def log_message(self, *_):
        pass


@contextlib.contextmanager
def open_tab():
    handler = functools.partial(QuietHandler, directory=os.environ["SITE"])
    server = http.server.ThreadingHTTPServer(("127.0.0.1", 0), handler)
    threading.Thread(target=server.serve_forever, daemon=True).start()
    program = os.environ.get("CHROME_PATH") or shutil.which("chromium")
    sandbox = ["--no-sandbox"] if os.environ.get("STET_NO_BROWSER_SANDBOX") else []
    with tempfile.TemporaryDirectory(ignore_cleanup_errors=True) as folder:
        # Chromium takes its commands on descriptor 3, and replies on 4.
        browser = subprocess.Popen(
            ["sh", "-c", 'exec "$@" 3<&0 4>&1 >/dev/null 2>&1', "sh", program, "--headless",
             *sandbox, "--disable-background-networking", "--remote-debugging-pipe",
             "--window-size=1280,900", f"--user-data-dir={folder}/profile"],
            stdin=subprocess.PIPE, stdout=subprocess.PIPE)
        try:
            yield Tab(browser.stdin, browser.stdout.raw, f"http://127.0.0.1:{server.server_port}", folder)
        finally:
            browser.terminate()
            browser.wait()
