#!/usr/bin/env python3
"""Checks the color and thickness of the chart's lines, on the built site in Chromium.

A page test can read a line's class, but not what the style sheets make of it.
"""
import sys

sys.dont_write_bytecode = True
from chromium import first_visit

# What the legend calls each class of line. Closing stock is drawn like an issued unit.
LEGEND_NAMES = {
    "issued": "Issued",
    "in_stock": "Issued",
    "avoidable": "Avoidable waste",
    "oversupply": "Oversupply",
    "saved": "Saved or swapped",
}
THICK_FATES = {"avoidable", "oversupply", "saved"}

READ_LEGEND = """Object.fromEntries([...document.querySelectorAll(".legend li")].map(item =>
    [item.textContent, getComputedStyle(item.querySelector(".key")).backgroundColor]))"""

# The page numbers its units from one.
READ_LINES = """[...document.querySelectorAll(".lifelines .unit")].map(unit => {
    const style = getComputedStyle(unit.querySelector(".life"))
    return {
        number: Number(unit.dataset.unit) + 1,
        classes: [...unit.classList],
        color: style.stroke,
        width: parseFloat(style.strokeWidth),
    }
})"""


def check_november(tab):
    legend = tab.evaluate(READ_LEGEND)
    lines = {line["number"]: line for line in tab.evaluate(READ_LINES)}
    avoidable, oversupply, issued = lines[1064], lines[1060], lines[1089]
    assert avoidable["color"] == legend["Avoidable waste"], (avoidable, legend)
    assert oversupply["color"] == legend["Oversupply"], (oversupply, legend)
    assert avoidable["color"] != oversupply["color"], (avoidable, oversupply)
    widths = avoidable["width"], oversupply["width"], issued["width"]
    assert widths[0] == widths[1] > widths[2], widths


def check_every_line(tab, fates_shown):
    """Each line has its fate's color, which no other has, and just the expired ones are thick."""
    for scheme in ["light", "dark"]:
        feature = {"name": "prefers-color-scheme", "value": scheme}
        tab.call("Emulation.setEmulatedMedia", features=[feature])
        legend = tab.evaluate(READ_LEGEND)
        fates, thick, thin = set(), set(), set()
        for line in tab.evaluate(READ_LINES):
            [fate] = LEGEND_NAMES.keys() & line["classes"]
            assert line["color"] == legend[LEGEND_NAMES[fate]], (scheme, line, legend)
            fates.add(fate)
            (thick if fate in THICK_FATES else thin).add(line["width"])

        assert fates == fates_shown, fates
        names = {LEGEND_NAMES[fate] for fate in fates}
        assert len({legend[name] for name in names}) == len(names), (scheme, legend)
        assert len(thick) == 1 and min(thick) > max(thin) and min(thin) > 0, (thick, thin)


def main():
    with first_visit() as tab:
        tab.click("[aria-label='Clear the selection']", then=".marks:not(.dimmed)")
        check_november(tab)
        check_every_line(tab, {"issued", "avoidable", "oversupply"})
        tab.click(".save-period", then=".unit.saved")
        check_every_line(tab, {"issued", "saved", "oversupply"})

        # A long period has styles of its own.
        tab.click(".year > button", then=".crowded")
        check_every_line(tab, set(LEGEND_NAMES))


if __name__ == "__main__":
    main()
