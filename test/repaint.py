#!/usr/bin/env python3
"""Checks that the built page repaints every canvas that the browser has wiped.

A browser does that after a GPU reset, and then sends `contextrestored`. A page test can't wipe a
canvas, so this drives Chromium itself.
"""
import http.server, json, os, signal, subprocess, sys, tempfile, threading

FIND_BLANK_CANVASES = """(async () => {
  const frames = async () => { for (let i = 0; i < 3; i++) await new Promise(requestAnimationFrame) }
  while (!document.querySelector("#reef")) await frames()
  for (const opener of document.querySelectorAll("main > header button")) opener.click()
  while (document.querySelectorAll("dialog").length < 2) await frames()
  await frames()
  const pens = [...document.querySelectorAll("canvas")].map(canvas => canvas.getContext("2d"))
  for (const pen of pens) {
    pen.reset()
    pen.canvas.dispatchEvent(new Event("contextrestored"))
  }

  await frames()
  return pens
    .filter(pen => !pen.getImageData(0, 0, pen.canvas.width, pen.canvas.height).data.some(Boolean))
    .map(pen => pen.canvas.id || pen.canvas.className)
})()"""


class Site(http.server.SimpleHTTPRequestHandler):
    def __init__(self, *args):
        super().__init__(*args, directory=os.environ["SITE"])

    def log_message(self, *_):
        pass


def start_chromium(profile):
    command = [os.environ.get("CHROME_PATH", "chromium"), "--headless", "--remote-debugging-pipe"]
    command.append(f"--user-data-dir={profile}")
    if os.environ.get("STET_NO_BROWSER_SANDBOX"):
        command.append("--no-sandbox")

    # Chromium reads commands from descriptor 3, and answers on 4.
    shell = ["sh", "-c", 'exec "$@" 3<&0 4>&1 >/dev/null 2>&1', "sh"]
    return subprocess.Popen(shell + command, stdin=subprocess.PIPE, stdout=subprocess.PIPE)


def receive(chromium, is_wanted):
    while True:
        text = b""
        while (byte := chromium.stdout.read(1)) != b"\0":
            text += byte or sys.exit("Chromium isn't running. Is it on PATH, or at CHROME_PATH?")
        if is_wanted(message := json.loads(text)):
            return message


def call(chromium, session, method, **params):
    chromium.stdin.write(json.dumps(dict(session, id=1, method=method, params=params)).encode() + b"\0")
    chromium.stdin.flush()
    return receive(chromium, lambda message: "id" in message)["result"]


def evaluate(chromium, url, expression):
    target = call(chromium, {}, "Target.createTarget", url="about:blank")
    tab = call(chromium, {}, "Target.attachToTarget", flatten=True, **target)
    call(chromium, tab, "Page.enable")
    call(chromium, tab, "Page.navigate", url=url)
    receive(chromium, lambda message: message.get("method") == "Page.loadEventFired")
    reply = call(chromium, tab, "Runtime.evaluate", expression=expression, awaitPromise=True, returnByValue=True)
    if "exceptionDetails" in reply:
        sys.exit(reply["exceptionDetails"]["text"])
    return reply["result"]["value"]


signal.signal(signal.SIGALRM, lambda *_: sys.exit("The page didn't answer in three minutes."))
signal.alarm(180)
server = http.server.ThreadingHTTPServer(("127.0.0.1", 0), Site)
threading.Thread(target=server.serve_forever, daemon=True).start()
with tempfile.TemporaryDirectory(ignore_cleanup_errors=True) as profile, start_chromium(profile) as chromium:
    try:
        blank = evaluate(chromium, f"http://127.0.0.1:{server.server_port}/", FIND_BLANK_CANVASES)
    finally:
        chromium.terminate()

if blank:
    sys.exit("These canvases stayed blank: " + ", ".join(sorted(set(blank))))
