#!/usr/bin/env python3
"""Checks that no table scrolls sideways or cuts anything short, on the built site in Chromium.

The page tests in site/src/tables_fit.tests have no scroll bars to take up room, and would be too
slow for this many widths.
"""
import json
import sys

sys.dont_write_bytecode = True
from chromium import first_visit

WIDTHS = [*range(320, 1401, 20), 759, 1099]

# The kept choices, and the period to show. The last has the widest figures that the rules allow.
YEARS = [
    ({"rescued": [1046, 1089]}, "November"),
    ({}, "April"),
    ({"setup": {"supply": 140, "levels": {"by_type": [{"minimum": 4}] * 8}}}, "December"),
]

# Sizes are rounded to whole pixels, and less than that is enough for dots, so text is measured too.
FIND_FAULTS = """[...document.querySelectorAll("table")].flatMap(table => {
    const overflows = box => box.clientWidth > 0 && box.scrollWidth > box.clientWidth
    const hasDots = box => {
        const style = getComputedStyle(box), text = document.createRange()
        text.selectNodeContents(box)
        const padding = parseFloat(style.paddingLeft) + parseFloat(style.paddingRight)
        const room = box.getBoundingClientRect().width - padding
        return style.textOverflow == "ellipsis" && text.getBoundingClientRect().width > room + 0.02
    }
    const boxes = [...table.querySelectorAll("th, td, :is(th, td) :is(button, span:not(.sr-only))")]
    const faults = boxes.filter(box => overflows(box) || hasDots(box)).map(box => box.textContent)
    if (overflows(table.parentElement)) faults.push("too wide")
    return faults.map(fault => `${table.ariaLabel}: ${fault}`)
})"""


def open_year(tab, choices, month):
    tab.wait_for(".outcome")
    tab.evaluate(f"localStorage['platelet-lifelines'] = {json.dumps(json.dumps(choices))}")
    tab.evaluate("document.body.className = 'stale'")
    tab.call("Page.reload")
    button = f".months [aria-label='{month}']"
    tab.click(f"body:not(.stale) {button}", then=f"{button}[aria-pressed='true']")
    tab.click(".transcript > button", then=".told")


def check_widths(tab, has_touch, widths):
    for width in widths:
        screen = {"width": width, "height": 900, "deviceScaleFactor": 1, "mobile": has_touch}
        tab.call("Emulation.setDeviceMetricsOverride", **screen)
        faults = tab.evaluate(FIND_FAULTS)
        assert not faults, (screen, sorted(set(faults)))
        assert tab.evaluate("[innerWidth, matchMedia('(pointer: coarse)').matches]") == [
            width,
            has_touch,
        ]


def main():
    for has_touch in [True, False]:
        with first_visit() as tab:
            tab.call("Emulation.setTouchEmulationEnabled", enabled=has_touch)
            for choices, month in YEARS:
                open_year(tab, choices, month)
                check_widths(tab, has_touch, WIDTHS)

                # The heading that the list is sorted by has an arrow to find room for.
                for column in range(1, 6):
                    heading = f".waste-list th:nth-child({column})"
                    tab.click(f"{heading} button", then=f"{heading}[aria-sort]")
                    check_widths(tab, has_touch, [320, 340, 560, 580, 1100])

                tab.click(".year > button", then=".crowded")
                check_widths(tab, has_touch, [320, 360, 560, 760, 1100])


if __name__ == "__main__":
    main()
