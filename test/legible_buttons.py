#!/usr/bin/env python3
"""A button's words stand out from what's behind them. A page test can't read an element's colors."""
import sys

from driver import new_profile, open_tab, serve_site

# Each enabled button's words and their contrast, by WCAG's formula. A canvas blends the backgrounds.
CONTRASTS = """(() => {
    const pen = new OffscreenCanvas(1, 1).getContext('2d');
    const paint = color => { pen.fillStyle = color; pen.fillRect(0, 0, 1, 1) };
    const paintBehind = element => {
        if (element.parentElement) paintBehind(element.parentElement);
        paint(getComputedStyle(element).backgroundColor);
    };
    const light = () => {
        const [r, g, b] = [...pen.getImageData(0, 0, 1, 1).data].map(
            it => it <= 10 ? it / 255 / 12.92 : ((it / 255 + 0.055) / 1.055) ** 2.4);
        return 0.2126 * r + 0.7152 * g + 0.0722 * b + 0.05;
    };
    return [...document.querySelectorAll('button:enabled')].map(button => {
        paintBehind(button);
        const behind = light();
        paint(getComputedStyle(button).color);
        return [button.textContent, Math.max(light() / behind, behind / light())];
    });
})()"""


def expect_legible(tab):
    for words, contrast in tab.wait_for(CONTRASTS):
        if contrast < 4.5:
            sys.exit(f"{words!r} has a contrast of only {contrast:.2f}")


# A game in which nothing can be saved, which has every scene, both dialogs, a toast and a notice.
STEPS = [
    "How to play", "Back to the pigeons", "Market", "Spring the traps", "Dismiss",
    "Your counts (1 unfinished)", "Close", "On to Tuesday", "Market", "Spotter", "Station",
    "Spring the traps", "Report early", "File the report", "Challenge a friend",
]

address = serve_site() + "?town=7"
for scheme in ("light", "dark"):
    with new_profile() as profile, open_tab(profile, address) as tab:
        tab.heading()
        tab.call("Emulation.setEmulatedMedia", features=[{"name": "prefers-color-scheme", "value": scheme}])
        tab.wait_for("Storage.prototype.setItem = () => { throw Error('full') }; true")
        for step in STEPS:
            tab.click(step)
            expect_legible(tab)
