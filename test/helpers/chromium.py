"""Drives the built site in a real Chromium, for what Stet's test tabs can't arrange."""
import contextlib
import functools
import http.server
import json
import os
import shutil
import subprocess
import sys
import tempfile
import threading

# A step waits for its control, so that no test depends on a delay. A script has `tab` for its own
# page, and gets the steps for another window from `steps`.
STEPS = """
function press(control) {
  control.dispatchEvent(new PointerEvent("pointerdown", { bubbles: true }))
  control.click()
}
function steps(page) {
  const all = selector =>
    [...(page.document.querySelector("dialog[open]") ?? page.document).querySelectorAll(selector)]
  const name_of = it => (it.getAttribute("aria-label") ?? it.textContent).trim()
  const text = () => page.document.body?.innerText ?? ""
  async function until(question, subject = question) {
    for (const end = Date.now() + 20000; Date.now() < end; ) {
      const answer = question()
      if (answer) return answer
      await new Promise(done => setTimeout(done, 10))
    }
    throw Error(`waited in vain for ${subject}, and the page shows: ${text()}`)
  }
  const find = (selector, name) =>
    until(() => all(selector).find(it => name_of(it).startsWith(name)), name)
  return {
    until,
    shows: words => text().includes(words),
    control: name => find("a, button, [role=menuitem]", name),
    async click(name) { press(await this.control(name)) },
    in_dialog: name => find("dialog button", name),
    async type(name, typed) {
      const field = (await find("label", name)).control
      field.value = typed
      for (const kind of ["input", "change"]) {
        field.dispatchEvent(new page.Event(kind, { bubbles: true }))
      }
    },
    async download(name) {
      let file
      page.URL.createObjectURL = it => { file = it; return "javascript:void 0" }
      await this.click(name)
      return (await until(() => file)).text()
    },
    async drop(name, contents) {
      const dataTransfer = new page.DataTransfer()
      dataTransfer.items.add(new page.File([contents], "dropped.json"))
      const event = new page.DragEvent("drop", { bubbles: true, cancelable: true, dataTransfer })
      const target = await this.control(name)
      target.dispatchEvent(event)
    },
    async until_saved() {
      do await new Promise(done => setTimeout(done, 250))
      while ((await page.navigator.locks.query()).held.length > 0)
    },
  }
}
const tab = steps(window)
"""


class Site(http.server.SimpleHTTPRequestHandler):
    def do_GET(self):
        if not os.path.isfile(self.translate_path(self.path)):
            self.path = "/index.html"
        super().do_GET()

    def log_message(self, *_):
        pass


class Tab:
    """The browser's first tab, which is reached through a pair of pipes."""

    def __init__(self, requests, replies, origin):
        self.requests, self.replies, self.origin = requests, replies, origin
        self.unread, self.last_id, self.session = b"", 0, {}
        target = self.call("Target.createTarget", url="about:blank")
        self.session = self.call("Target.attachToTarget", flatten=True, **target)
        self.call("Page.enable")
        self.before_each_page(STEPS)

    def send(self, method, **params):
        self.last_id += 1
        request = {"id": self.last_id, "method": method, "params": params, **self.session}
        os.write(self.requests, json.dumps(request).encode() + b"\0")
        return self.last_id

    def call(self, method, **params):
        sent = self.send(method, **params)
        return self.wait_for(lambda message: message.get("id") == sent)["result"]

    def wait_for(self, is_wanted):
        while True:
            while b"\0" not in self.unread:
                self.unread += os.read(self.replies, 1 << 16) or sys.exit("Chromium has gone")
            text, self.unread = self.unread.split(b"\0", 1)
            if is_wanted(message := json.loads(text)):
                return message

            # The browser asks before it leaves a page that has a change which wasn't saved.
            if message.get("method") == "Page.javascriptDialogOpening":
                self.send("Page.handleJavaScriptDialog", accept=True)

    def before_each_page(self, script):
        self.call("Page.addScriptToEvaluateOnNewDocument", source=script)

    def load(self, url):
        self.call("Page.navigate", url=url)
        self.wait_for(lambda message: message.get("method") == "Page.loadEventFired")

    def visit(self, path):
        self.load(self.origin + path)
        self.run("await tab.until(() => document.querySelector('h1'))")

    def start_afresh(self):
        """Makes this the site's first visit, and waits until the sample has been saved."""
        self.load("about:blank")
        self.call("Storage.clearDataForOrigin", origin=self.origin, storageTypes="all")
        self.visit("/")
        self.run("await tab.control('Bluebell Foods'); await tab.until_saved()")

    def run(self, script):
        reply = self.call(
            "Runtime.evaluate",
            expression=f"(async () => {{ {script} }})()",
            awaitPromise=True,
            returnByValue=True,
            userGesture=True,
        )
        if "exceptionDetails" in reply:
            sys.exit(json.dumps(reply["exceptionDetails"]))
        return reply["result"].get("value")


@contextlib.contextmanager
def open_tab(preferences=None):
    """Serves the site, and starts a browser with a new profile."""
    program = os.environ.get("CHROME_PATH") or shutil.which("chromium") or sys.exit("no Chromium")
    handler = functools.partial(Site, directory=os.environ["SITE"])
    with (
        http.server.ThreadingHTTPServer(("127.0.0.1", 0), handler) as server,
        tempfile.TemporaryDirectory(ignore_cleanup_errors=True) as profile,
    ):
        threading.Thread(target=server.serve_forever, daemon=True).start()
        os.mkdir(f"{profile}/Default")
        with open(f"{profile}/Default/Preferences", "w") as file:
            json.dump(preferences or {}, file)

        # Chromium reads requests from descriptor 3, and replies on 4.
        browser = subprocess.Popen(
            ["sh", "-c", 'exec "$@" 3<&0 4>&1 <&- >/dev/null 2>&1', "sh", program, "--headless"]
            + ["--no-sandbox", "--remote-debugging-pipe", f"--user-data-dir={profile}"]
            + ["--disable-background-timer-throttling", "--disable-popup-blocking", "--lang=en-US"],
            stdin=subprocess.PIPE,
            stdout=subprocess.PIPE,
        )
        try:
            origin = f"http://127.0.0.1:{server.server_port}"
            yield Tab(browser.stdin.fileno(), browser.stdout.fileno(), origin)
        finally:
            browser.terminate()
            browser.wait()
            server.shutdown()
