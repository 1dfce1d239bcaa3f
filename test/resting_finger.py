#!/usr/bin/env -S python3 -B
"""A finger that rests on the screen has the browser ask for its menu, but is never a right-click."""
from chromium import open_tab

CRIMSON, INDIGO, WORDS = ".stock-box.dye-crimson", ".stock-box.dye-indigo", ".bubble p"
NEXT_PLACE, TACK = ".toolbar button:nth-child(3)", ".toolbar button:nth-child(4)"

LISTEN = """window.heard = {};
for (const type of ['pointerup', 'click', 'contextmenu']) {
  addEventListener(type, event => heard[type] = event, true);
}"""


def start(tab, keys=""):
    tab.open("pantry")
    tab.evaluate(LISTEN)
    tab.press_keys(keys)


def middle(tab, part):
    box = tab.evaluate(f"document.querySelector('{part}').getBoundingClientRect().toJSON()")
    return {"x": round(box["x"] + box["width"] / 2), "y": round(box["y"] + box["height"] / 2)}


# A touch that's sent by Input.dispatchTouchEvent never asks for the menu.
def touch(tab, part, rests=False):
    at = {**middle(tab, part), "button": "left", "clickCount": 1}
    tab.evaluate("heard = {}")
    tab.send("Emulation.setEmitTouchEventsForMouse", enabled=True, configuration="mobile")
    tab.send("Input.emulateTouchFromMouseEvent", type="mousePressed", **at)
    if rests:
        tab.wait_until("'contextmenu' in heard")
    tab.send("Input.emulateTouchFromMouseEvent", type="mouseReleased", **at)
    tab.wait_until("'pointerup' in heard" if rests else "'click' in heard")


def right_click(tab, part):
    at = {**middle(tab, part), "button": "right", "clickCount": 1}
    tab.send("Emulation.setEmitTouchEventsForMouse", enabled=False)
    tab.send("Input.dispatchMouseEvent", type="mousePressed", **at)
    tab.send("Input.dispatchMouseEvent", type="mouseReleased", **at)


def said(tab):
    return tab.evaluate(f"document.querySelector('{WORDS}').textContent")


def hand(tab):
    return tab.evaluate("""[...document.querySelectorAll('.stock-box[aria-pressed=true]')]
      .map(box => box.ariaLabel + ' ' + box.querySelector('.spin').style.rotate).join()""")


def expect_equal(found, wanted, when):
    assert found == wanted, f"{when}: found {found!r}, and wanted {wanted!r}"


def rest_on_a_tacked_carpet(tab):
    start(tab)
    for part in [CRIMSON, NEXT_PLACE, TACK, CRIMSON, INDIGO]:
        touch(tab, part)
    expect_equal(hand(tab), "Indigo carpet 0deg", "at first")
    touch(tab, CRIMSON, rests=True)
    expect_equal(hand(tab), "Indigo carpet 0deg", "after resting on crimson")
    expect_equal(said(tab), "The crimson carpet is tacked down.", "after resting on crimson")
    touch(tab, WORDS, rests=True)
    expect_equal(hand(tab), "Indigo carpet 0deg", "after resting on the seller's words")
    right_click(tab, WORDS)
    expect_equal(hand(tab), "Indigo carpet 90deg", "after a right-click")


def game(tab):
    """All that a touch could change."""
    return hand(tab), said(tab), tab.evaluate("""[
      document.querySelector('#floor').ariaLabel,
      ...[...document.querySelectorAll('.play [aria-live]')].map(it => it.textContent),
    ]""")


# In the Pantry, these keys leave crimson tacked and alone on the fifth square.
TACKED = "1 n t 1 2 n"
SQUARES = [f"#floor .square:nth-child({number})" for number in [1, 5]]


def rest_on_the_game(tab):
    """The browser's menu would cancel the press, so it has to be kept away too."""
    for keys in [TACKED, f"{TACKED} 3 ArrowLeft", f"{TACKED} t"]:
        for part in SQUARES + [CRIMSON, INDIGO, ".stock-box.dye-saffron"]:
            start(tab, keys)
            touch(tab, part)
            tapped = game(tab)
            start(tab, keys)
            touch(tab, part, rests=True)
            when = f"after {keys} and a rest on {part}"
            expect_equal(game(tab), tapped, when)
            assert tab.evaluate("heard.contextmenu.defaultPrevented"), f"{when}: a menu opened"


def rest_anywhere_else(tab):
    start(tab, f"{TACKED} 3")
    before = game(tab)
    tools = [f".toolbar button:nth-child({number})" for number in range(1, 10)]
    for part in tools + [".name", "h1", WORDS, ".portrait", ".tally"]:
        touch(tab, part, rests=True)
        expect_equal(game(tab), before, f"after a rest on {part}")


def right_click_with_an_empty_hand(tab):
    tab.open("cupboard")
    tab.press_keys("1 n")
    before = game(tab)
    for part in [SQUARES[0], INDIGO]:
        right_click(tab, part)
        expect_equal(game(tab), before, f"after a right-click on {part}")


with open_tab(is_phone=True) as phone:
    phone.set_screen(390, 844)
    rest_on_the_game(phone)
    rest_anywhere_else(phone)
    rest_on_a_tacked_carpet(phone)
    phone.set_screen(1280, 800)
    right_click_with_an_empty_hand(phone)
