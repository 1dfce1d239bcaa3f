#!/usr/bin/env -S python3 -B
"""With large text, picking a carpet up from a won floor moves that floor under the pointer."""
from chromium import open_tab

SPOT = "document.querySelector('#floor .square:nth-child(2) .gauge').getBoundingClientRect().toJSON()"
LAYERS = "document.querySelector('#floor').ariaLabel"


def mouse(tab, kind, x, y):
    tab.send("Input.dispatchMouseEvent", type=kind, x=x, y=y, button="left", clickCount=1)


with open_tab(is_phone=False) as tab:
    tab.set_screen(390, 844, text_percent=150)
    for way in ["a drag of 10 pixels", "a second click"]:
        tab.open("cupboard")
        tab.press_keys("1 n n 2 n n 3 n")
        layers, spot = tab.evaluate(LAYERS), tab.evaluate(SPOT)
        x, y = spot["x"], spot["y"]
        mouse(tab, "mousePressed", x, y)
        assert abs(tab.evaluate(SPOT)["y"] - y) > 15, "the floor didn't move"
        if way == "a second click":
            mouse(tab, "mouseReleased", x, y)
            mouse(tab, "mousePressed", x, y)
        else:
            x += 10
            mouse(tab, "mouseMoved", x, y)
        mouse(tab, "mouseReleased", x, y)
        assert tab.evaluate(LAYERS) == layers, f"after {way}: {tab.evaluate(LAYERS)}"
