#!/usr/bin/env python3
"""Prints the built page to PDF in Chromium, and checks that every list on the paper is whole.

A page test can't do this, since it has no sheets, and only sees the page after a print is over.
"""
import contextlib, functools, http.server, json, os, pathlib, re, shutil, subprocess
import sys, tempfile, threading, time, zlib

CHROMIUM = os.environ.get("CHROME_PATH") or shutil.which("chromium")
SAVE_AS_PDF = {
    "version": 2,
    "recentDestinations": [{"id": "Save as PDF", "origin": "local", "account": ""}],
    "selectedDestinationId": "Save as PDF",
    "isHeaderFooterEnabled": False,
}


def wait_for(what, look):
    deadline = time.monotonic() + 120
    while not (found := look()):
        if time.monotonic() > deadline:
            sys.exit(f"Gave up waiting for {what}.")
        time.sleep(0.1)
    return found


class Tab:
    """Chromium's one tab, which saves whatever it prints in `folder`, with no dialog."""

    def __init__(self, folder):
        self.folder = folder
        (folder / "Default").mkdir()
        (folder / "Default/Preferences").write_text(json.dumps({
            "printing": {"print_preview_sticky_settings": {"appState": json.dumps(SAVE_AS_PDF)}},
            "savefile": {"default_directory": str(folder)},
        }))
        # With --headless, window.print() prints nothing. The DevTools pipe is descriptors 3 and 4.
        self.browser = subprocess.Popen(
            ["sh", "-c", 'exec "$@" 3<&0 4>&1 >/dev/null 2>&1', "sh", CHROMIUM, "--no-sandbox",
             "--ozone-platform=headless", "--ozone-override-screen-size=1400,1000", "--no-first-run",
             "--window-size=1280,800", "--enable-unsafe-swiftshader", "--kiosk-printing",
             "--disable-background-networking", "--remote-debugging-pipe",
             f"--user-data-dir={folder}", "about:blank"],
            stdin=subprocess.PIPE, stdout=subprocess.PIPE)
        self.session = {}
        target = self.call("Target.createTarget", url="about:blank")
        self.session = self.call("Target.attachToTarget", flatten=True, **target)

    def call(self, method, **params):
        message = {"id": 1, "method": method, "params": params, **self.session}
        self.browser.stdin.write(json.dumps(message).encode() + b"\0")
        self.browser.stdin.flush()
        while True:
            text = bytearray()
            while (byte := self.browser.stdout.read(1)) != b"\0":
                text += byte or sys.exit("Chromium has ended.")
            if "id" in (reply := json.loads(text)):
                return reply.get("result", {})

    def run(self, code):
        return self.call("Runtime.evaluate", expression=code).get("result", {}).get("value")

    def visit(self, address):
        self.run("document.body.replaceChildren()")
        self.call("Page.navigate", url=address)
        wait_for("the page", lambda: self.run("!!document.querySelector('.details')"))

    def click(self, name):
        button = f"""[...document.querySelectorAll('button')]
            .find(it => (it.ariaLabel ?? it.textContent).trim() == {json.dumps(name)})"""
        wait_for(name, lambda: self.run(f"!!{button}"))
        self.run(f"{button}.click()")

    def printed(self):
        path = wait_for("the PDF", lambda: next(self.folder.glob("*.pdf"), None))
        wait_for("the end of the PDF", lambda: path.read_bytes().rstrip().endswith(b"%%EOF"))
        sheets = sheets_in(path.read_bytes())
        path.unlink()
        return sheets

    def close(self):
        self.session = {}
        self.call("Browser.close")
        self.browser.wait(60)


def sheets_in(pdf):
    """The text on each sheet of a PDF that Chromium wrote."""
    objects = dict(re.findall(rb"(\d+) 0 obj(.*?)endobj", pdf, re.S))

    def stream(key, owner):
        body = objects[re.search(key + rb" (\d+)", owner)[1]]
        return zlib.decompressobj().decompress(body.split(b"stream\n", 1)[1]).decode("latin-1")

    def letters(font):
        lines = stream(b"/ToUnicode", font)
        for low, high, first in re.findall(r"^<(\w+)> (?:<(\w+)> )?<(\w{4})>$", lines, re.M):
            for code in range(int(low, 16), int(high or low, 16) + 1):
                yield f"{code:04X}", chr(int(first, 16) + code - int(low, 16))

    def text(sheet):
        fonts = {name.decode(): dict(letters(objects[number]))
                 for name, number in re.findall(rb"/(F\d+) (\d+) 0 R", sheet)}
        for name, codes in re.findall(r"/(F\d+) [\d.]+ Tf|<([0-9A-F]+)>", stream(b"/Contents", sheet)):
            if name:
                font = fonts[name]
            yield from (font.get(code, "?") for code in re.findall("....", codes))

    return ["".join(text(body)) for body in objects.values() if re.search(rb"/Type /Page\b", body)]


def open_machine(tab, site, count, is_listed=False):
    """Opens a machine that has one each of `count` kinds of part, and returns their names."""
    names = [f"Item{number:03}" for number in range(1, count + 1)]
    shapes = [{"form": "tube", "length": 4, "width": 30}]
    items = {name: {"name": name, "role": "part", "shapes": shapes} for name in names}
    slots = [{"id": name, "item": name, "seat": {"along": at}} for at, name in enumerate(names)]
    items["machine"] = {"name": "Big", "role": "assembly", "slots": slots}
    tab.run(f"localStorage.machines = {json.dumps(json.dumps({'designs': {'own': {'items': items}}}))}")
    job = "//".join(f"0:{name}/{name}" for name in names) if is_listed else ""
    tab.visit(f"{site}/?machine=own&part=&job={job}")
    return names


def check(case, sheets, expected):
    found = [re.findall(r"Item\d{3}", sheet) for sheet in sheets]
    is_whole = sum(found, []) == expected and all(found) and "…" not in "".join(sheets)
    print("ok" if is_whole else "FAILED", f"{case}: the sheets name", [len(names) for names in found])
    return is_whole


def cases(tab, site):
    tab.visit(site)
    # The first of these counts come to about the foot of a sheet, where an empty one could follow.
    for count in [*range(9, 16), 70, 120, 499]:
        names = open_machine(tab, site, count)
        tab.click("All parts")
        tab.click("Print")
        yield check(f"All parts, of {count}", tab.printed(), names)

    names = open_machine(tab, site, 120)
    for button in ["All parts", "Part", "Part"]:
        tab.click(button)
    tab.run("document.querySelector('.parts-table').scrollTop = 1e6")
    tab.click("Print")
    yield check("All parts, reversed and scrolled to its end", tab.printed(), names[::-1])

    # Each part is being replaced, is bought, comes off and goes back.
    names = open_machine(tab, site, 120, is_listed=True)
    tab.click("Print")
    yield check("A job on 120 parts", tab.printed(), names * 3 + names[::-1])


class Files(http.server.SimpleHTTPRequestHandler):
    def log_message(self, *_):
        pass


if not CHROMIUM:
    pathlib.Path(os.environ["SKIP_FILE"]).write_text("There's no Chromium to print with.")
    sys.exit()

server = http.server.ThreadingHTTPServer(
    ("127.0.0.1", 0), functools.partial(Files, directory=os.environ["SITE"]))
threading.Thread(target=server.serve_forever, daemon=True).start()
with tempfile.TemporaryDirectory(ignore_cleanup_errors=True) as folder:
    with contextlib.closing(Tab(pathlib.Path(folder))) as tab:
        results = list(cases(tab, f"http://127.0.0.1:{server.server_port}"))
sys.exit(0 if all(results) else 1)
