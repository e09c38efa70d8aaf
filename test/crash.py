#!/usr/bin/env python3
"""Kills Chromium just after a room has been furnished, and expects the room to be there again."""
import sys
import time

sys.dont_write_bytecode = True
from support import chromium, script

KINDS = ["sofa", "cat", "vase"]
DRAWN = "[...document.querySelectorAll('.piece')].map(piece => piece.dataset.kind)"


def main(program, address, folder):
    with chromium.Tab(program, folder) as tab:
        tab.visit(address)
        tab.wait_for(".guide")
        for kind in KINDS:
            tab.click(f"Add {kind}")
            tab.wait_for(f"[data-kind={kind}]")

        # Chromium holds on to localStorage for at least five seconds before it writes it.
        time.sleep(4)
        tab.crash()

    with chromium.Tab(program, folder) as tab:
        tab.visit(address)
        try:
            chromium.wait_until("the room", lambda: tab.run(DRAWN) == KINDS)
        except TimeoutError:
            return [f"after a crash the room has {tab.run(DRAWN)}, and not {KINDS}"]


script.run(main)
