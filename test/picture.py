#!/usr/bin/env python3
"""Looks at the built page's picture in Chromium, pixel by pixel.

The page tests read back which shapes are drawn, but the styles decide what's seen. Here every line
that's seen has to be a visible edge of the furniture, and every visible edge has to be seen.
"""
import json
import pathlib
import sys

sys.dont_write_bytecode = True
from support import chromium, script

JUDGE = (pathlib.Path(__file__).parent / "support/judge.js").read_text()

# Each has a window's width and height, its pixel ratio, its media type and its color scheme.
DEVICES = {
    "a laptop": (1280, 800, 1.5, "screen", "light"),
    "a phone in dark mode": (390, 800, 3, "screen", "dark"),
    "paper": (720, 1000, 2, "print", "light"),
}

# A link to another elephant, in a room that has every kind of furniture. The pieces are turned,
# sized and flipped, and some run past each of the picture's four sides.
JUMBLE = (
    "AwEjH24BAGQM5ACGHlAABXgQaABXHDIBAMgTiAAoG0EAA-gYOAFhGm4BCPwWqAEyGVAADhAYnAEDFjIBE4gXDADU"
    "FUEAGWQYnAClFG4BHtwXcAB2E1AAJLgYnABHETIBJFQT7AAYDkEAH6QQaAFRDW4BJRwOEAEiDFAAIAgJxADzCzIB"
    "JLgH0ADECUEAJRwBLACVCG4BIGwDhABmB1AAHCAAyAA3BjIBFwwCWAAIBEEAEZQAZAFBAm4BDBwCvAESAVAABqQA"
    "yADjADIBASwBLAC0EHIAGQENngC4EnsAGyEJ9gC8D4YAFkgK7wC2A4EAFJAPDgClCnMBCX4MwAC0D4YADk4KEgC1"
    "GFAACtwLygC2HXkBDmgNoQDSHXgAEXsNOADSEGQBD3oPLwCqBUsACiINpAC3F00AFpIMCAEH"
)

# So that this can't go blind unnoticed, it has to see the fault in each of these styles.
BAD_STYLES = {
    ".silhouette path { stroke: black; stroke-width: 30 }": "stray ink",
    ".silhouette circle { stroke: black; stroke-width: 30 }": "stray ink",
    ".room > rect { stroke: black; stroke-width: 30 }": "stray ink",
    ".room > rect { stroke: #f0e5cc; stroke-width: 10 }": "outlined wash",
    ".silhouette { filter: drop-shadow(0 0 10px black) }": "stray ink",
    ".frame::after { content: ''; position: absolute; inset: 9% 0 auto; border-top: solid gray }":
        "stray ink",
    ".tone-wood { fill: none }": "stray ink",
    ".tone-wood { fill-opacity: 0.9 }": "stray ink",
    ".tone-line { fill: white }": "stray ink",
    ".tone-leaf { stroke: none }": "missing ink",
    "[data-kind=cat] { display: none }": "missing ink",
    "[data-kind=cat] { translate: 60px }": "stray ink",
    ".frame, .room { overflow: visible !important }": "spilled ink",
}


def use_device(tab, width, height, ratio, media, scheme):
    size = {"width": width, "height": height, "deviceScaleFactor": ratio}
    tab.send("Emulation.setDeviceMetricsOverride", mobile=False, **size)
    features = [{"name": "prefers-color-scheme", "value": scheme}]
    tab.send("Emulation.setEmulatedMedia", media=media, features=features)


def screenshot(tab):
    return tab.send("Page.captureScreenshot", optimizeForSpeed=True)["data"]


def spilled_ink(tab, picture, png):
    """How many pixels of the screenshot, outside the picture, would change without its paths."""
    paths = f"for (const path of document.querySelectorAll('{picture} path'))"
    tab.run(f"{paths} path.setAttribute('visibility', 'hidden')")
    blank = screenshot(tab)
    tab.run(f"{paths} path.removeAttribute('visibility')")
    return tab.run(f"judge.changesAround('{picture}', '{png}', '{blank}')")


def faults_in(tab, picture, shapes):
    # A miss's mark fades away, so it's held at its start. Everything else skips to its end.
    tab.run("""
        for (const animation of document.getAnimations()) {
          if (!animation.effect.target.matches(".miss")) animation.finish();
          else { animation.pause(); animation.currentTime = 0; }
        }
    """)
    png = screenshot(tab)
    tab.run(JUDGE)
    faults = tab.run(f"judge.faults({json.dumps(picture)}, {json.dumps(shapes)}, '{png}')")
    if pixels := spilled_ink(tab, picture, png):
        faults["spilled ink"] = {"pixels": pixels}
    return faults


def visit_each_screen(tab, address, link):
    """Plays with a link's room, or the example, and stops at each screen that has no guide."""
    tab.send("Storage.clearDataForOrigin", origin=address, storageTypes="all")
    tab.visit(address)
    tab.wait_for(".toolbar a")
    if link:
        tab.visit(f"{address}/#hunt={link}")
    else:
        tab.click("hunt in a finished room")
    tab.wait_for(".squint-0")
    yield "a new hunt"

    tab.run("document.querySelector('.room').focus()")
    for key in ["Enter"] + ["ArrowLeft"] * 10 + ["ArrowDown", "Enter", "ArrowLeft"]:
        tab.press(key)
    tab.wait_for(".found")
    tab.press("Enter")
    tab.press("ArrowLeft")
    for _ in range(3):
        tab.click("Squint")
    tab.wait_for(".squint-3:focus-visible .miss")
    yield "a hunt with a find, a miss, the lens and three squints"

    tab.click("Give up")
    tab.wait_for(".silhouette")
    yield "the answer"

    tab.click("Take this room apart")
    tab.wait_for(".guide")
    tab.click("Show the guide")
    tab.wait_for(".room:not(:has(.guide))")
    yield "the workshop"

    tab.click("Finish")
    tab.wait_for(".results")
    yield "the finished picture"


def unseen_faults(tab, shapes):
    tab.run("document.adoptedStyleSheets = [new CSSStyleSheet()]")
    for style, fault in BAD_STYLES.items():
        tab.run(f"document.adoptedStyleSheets[0].replaceSync({json.dumps(style)})")
        if fault not in faults_in(tab, ".room", shapes):
            yield f"this check is blind to the {fault} from {style}"

    tab.run("document.adoptedStyleSheets = []")


def check_screens(tab, address, device, link=None):
    use_device(tab, *DEVICES[device])
    for screen in visit_each_screen(tab, address, link):
        shapes = tab.run(JUDGE + "judge.furniture()")
        assert len({shape["tone"] for shape in shapes}) == 7, "the room lacks a tone"
        if faults := faults_in(tab, ".room", shapes):
            yield f"{screen} of {'the jumble' if link else 'the example'}, on {device}: {faults}"
        elif (screen, device, link) == ("the answer", "a laptop", None):
            yield from unseen_faults(tab, shapes)


def check_download(tab, folder):
    """Looks at the download of the finished picture that's on the screen."""
    shapes = tab.run(JUDGE + "judge.furniture()")
    tab.send("Browser.setDownloadBehavior", behavior="allow", downloadPath=str(folder))
    tab.click("Download it to print")
    download = folder / "find-the-elephant.svg"
    chromium.wait_until("the download", download.exists)
    tab.visit(download.as_uri())
    tab.wait_for("svg:root")

    # It has room to spare at its sides on a laptop, and above and below on paper.
    for device in ["a laptop", "paper"]:
        use_device(tab, *DEVICES[device])
        if faults := faults_in(tab, "svg", shapes):
            yield f"the download of the {folder.name}, on {device}: {faults}"


def check_hidden_piece_and_moved_elephant(tab, address):
    use_device(tab, *DEVICES["a laptop"])
    for screen in visit_each_screen(tab, address, None):
        if screen == "the workshop":
            break

    # They're read while the clock is still there, so a line that it left behind would be a stray.
    shapes = tab.run(JUDGE + "judge.furniture('.piece:not([data-kind=clock])')")
    tab.click("In the room (26)")
    tab.wait_for(".inventory")
    tab.click("Hide clock")
    tab.click("Move the elephant")
    tab.wait_for(".room.placing")
    tab.press("ArrowRight")
    tab.wait_for(".guide-eye[cx='3140']")

    for step, sign, screen in [
        ("Finish", ".results", "the finished picture"),
        ("Hunt on this screen", ".squint-0", "a new hunt"),
        ("Give up", ".silhouette circle[cx='3140']", "the answer"),
    ]:
        tab.click(step)
        tab.wait_for(sign)
        if faults := faults_in(tab, ".room", shapes):
            yield f"{screen}, with the clock hidden and the elephant moved: {faults}"


def check(tab, address, folder):
    for device in DEVICES:
        yield from check_screens(tab, address, device)

    yield from check_download(tab, folder / "example")
    yield from check_screens(tab, address, "a laptop", JUMBLE)
    yield from check_download(tab, folder / "jumble")
    yield from check_hidden_piece_and_moved_elephant(tab, address)


def main(program, address, folder):
    with chromium.Tab(program, folder / "profile") as tab:
        return list(check(tab, address, folder))


script.run(main)
