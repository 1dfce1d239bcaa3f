#!/usr/bin/env -S python3 -B
"""Nothing in the stock covers a carpet, in any turn, on any screen, or with the text at 150%."""
import itertools
import re
import sys

from chromium import open_tab

HOUSE = re.findall(r'^ +id: "(\w+)"', open("site/src/house.stet").read(), re.MULTILINE)
ORDERS = [f"{style}-large-1" for style in ["two", "three", "sunken"]]

# These are the tightest screens of each layout in stock.css, and two common ones.
PHONES = [(360, 640), (360, 699), (360, 700), (390, 844), (640, 360)]
WINDOWS = [(360, 640), (820, 640), (820, 720), (820, 880), (1280, 800)]

# A label is whatever a carpet's box draws besides the carpet, with any ring that's round it.
FAULTS = """(() => {
  const all = selector => [...document.querySelectorAll(selector)];
  const ring = label => +(getComputedStyle(label).boxShadow.match(/([\\d.]+)px$/)?.[1] ?? 0);
  const draws = node => node.nodeName == 'svg' || node.nodeName == '#text' && node.data;
  const labels = all('.stock-box :not(svg, svg *)')
    .filter(it => it.checkVisibility() && [...it.childNodes].some(draws));
  const faults = new Set(labels.length ? [] : ['no labels were found']);
  for (const turn of [0, 90, 180, 270]) {
    for (const spin of all('.stock-box .spin')) spin.style.rotate = turn + 'deg';
    for (const cloth of all('.stock-box .cloth')) {
      const carpet = cloth.getBoundingClientRect();
      const {a, b} = cloth.getScreenCTM(), line = cloth.parentNode.querySelector('.outline');
      const outline = line ? Math.hypot(a, b) * parseFloat(getComputedStyle(line).strokeWidth) / 2 : 0;
      for (const label of labels) {
        const box = label.getBoundingClientRect(), reach = ring(label) + outline;
        if (box.left - reach < carpet.right && carpet.left < box.right + reach
            && box.top - reach < carpet.bottom && carpet.top < box.bottom + reach) {
          faults.add(`"${label.className}" is over the ${cloth.closest('.stock-box').ariaLabel}`);
        }
      }
    }
  }
  return [...faults];
})()"""

assert len(HOUSE) == 20
faults = []
for is_phone, screens in [(True, PHONES), (False, WINDOWS)]:
    with open_tab(is_phone) as tab:
        for room in HOUSE + ORDERS:
            tab.open(room)

            # One carpet is tacked, one shows its outline and its count, and the rest are in stock.
            tab.press_keys("1 n t 1 2 n 2")
            tab.wait_until("document.querySelector('.stock-box .tacked') != null")
            for screen, text_percent in itertools.product(screens, [100, 150]):
                tab.set_screen(*screen, text_percent)
                faults += [f"{room} {screen} {text_percent}%: {it}" for it in tab.evaluate(FAULTS)]

if faults:
    sys.exit("\n".join(faults[:10] + [f"{len(faults)} faults in all"]))
