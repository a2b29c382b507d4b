#!/usr/bin/env python3
"""With the browser's font size at up to 24 px, every control, name and figure is whole.

A page test can't set the font size.
"""
import sys

from chromium import browser_and_site
from player import HOLD_STILL, Player
from saves import USUAL_WAGERS, dance

# Gives what's cut off, covered, broken in two or too small to press, among all that matches.
FIND_FLAWS = """async selector => {
  await new Promise(requestAnimationFrame);
  for (const animation of document.getAnimations()) animation.finish();
  const root = [...document.querySelectorAll("dialog[open]")].pop() ?? document.body;
  const isShown = it => it.matches(selector) && it.checkVisibility({ opacityProperty: true })
    && !it.closest(".sr-only, svg, .at-naming h2");

  // A word's box is taller than its letters.
  const pieces = [], flaws = [], texts = document.createTreeWalker(root, NodeFilter.SHOW_TEXT);
  for (let text; text = texts.nextNode();) {
    if (!isShown(text.parentElement)) continue;
    for (const word of text.data.matchAll(/[^\\s-]+/g)) {
      const range = new Range();
      range.setStart(text, word.index);
      range.setEnd(text, word.index + word[0].length);
      if (range.getClientRects().length > 1) flaws.push(`"${word[0]}" is broken in two`);
      const { x, y, width, height } = range.getBoundingClientRect();
      const box = new DOMRect(x, y + height * 0.2, width, height * 0.6);
      pieces.push({ name: `"${word[0]}"`, box, holder: text.parentElement });
    }
  }
  for (const it of [...root.querySelectorAll("button, input, .choice, .thought svg, .mask-set svg")]) {
    if (!it.matches(selector) || !it.checkVisibility()) continue;
    const [name, box] = [`[${it.ariaLabel ?? it.textContent}]`, it.getBoundingClientRect()];
    const least = it.matches(".thought svg") ? 120 : it.matches("[type=range]") ? 100 : it.matches("button") ? 24 : 0;
    const width = it.matches(".thought svg") ? it.getScreenCTM().a * it.viewBox.baseVal.width : box.width;
    if (width < least) flaws.push(`${name} is only ${Math.round(width)} px wide`);
    pieces.push({ name, box, holder: it.parentElement, control: it });
  }

  const frames = "html, dialog, header, button, .scene, .cloth, .place, .speech, .thought, .panel, .choice, .podium li";
  for (const [i, { name, box, holder, control }] of pieces.entries()) {
    for (let frame = holder.closest(frames); frame; frame = frame.parentElement?.closest(frames)) {
      // The odds are a badge on a mask's corner, and the button that goes on leaves its panel.
      if (frame.matches(".choice") && holder.matches(".odds")) continue;
      if (frame.matches(".panel") && holder.closest(".dock")) continue;
      const edge = frame.getBoundingClientRect(), scrolls = frame.matches("html, dialog") || holder.closest(".scroller");
      const spill = Math.max(edge.left - box.left, box.right - edge.right,
        ...scrolls ? [] : [edge.top - box.top, box.bottom - edge.bottom]);
      if (spill > 1) flaws.push(`${name} is ${Math.round(spill)} px outside ${frame.classList[0] ?? frame.localName}`);
    }
    for (const other of pieces.slice(i + 1)) {
      if (other.control?.contains(holder) || (!control && holder.matches(".odds") && other.control)) continue;
      if (holder.closest(".scroller, dialog footer") !== other.holder.closest(".scroller, dialog footer")) continue;
      const across = Math.min(box.right, other.box.right) - Math.max(box.left, other.box.left);
      const down = Math.min(box.bottom, other.box.bottom) - Math.max(box.top, other.box.top);
      if (across > 1 && down > 1) flaws.push(`${name} and ${other.name} overlap`);
    }
  }
  for (const it of [document.documentElement, ...root.querySelectorAll("*"), root]) {
    const scrolls = it.matches("html") || getComputedStyle(it).overflowX === "auto";
    if (scrolls && it.scrollWidth > it.clientWidth) flaws.push(`${it.classList[0] ?? it.localName} scrolls sideways`);
  }
  return pieces.length > 0 ? flaws : ["nothing is shown"];
}"""

BOX = "selector => document.querySelector(selector).getBoundingClientRect().toJSON()"

NAMED_THE_2 = dance(USUAL_WAGERS, guess=2, has_whisper=True, naming={"made": [2, None, 4, 3]})
NAMED_THE_5 = dance(USUAL_WAGERS, guess=5, naming={"made": [5, None, 4, 3]})
ALL_WRONG = dance(["withdraw"] * 3, guess=5, naming={"made": [5, 1, 9, 1]})

# These have the longest scores and the widest figures, and the second has a tie.
HIGH_MASKS = dance(["raise"] * 3 + ["stay", "raise", "withdraw"], ranks=[8, 7, 9, 6], guess=4, has_whisper=True)
LONG_TIE = dance(["stay", "raise"] * 4 + ["stay"] * 3, ranks=[5, 2, 9, 1], guess=5, naming={"made": [5, 2, 9, 1]})

STANDINGS = "[aria-label=Standings]"

# Each has the dances that are saved, and what's then clicked. The page is looked at after each click.
SCREENS = {
    "the invitation": ([], ["[aria-label='How to play']"]),
    "a rival's turn": ([HIGH_MASKS], [STANDINGS, "dialog footer button:last-child"]),
    "your turn": ([NAMED_THE_5, dance(USUAL_WAGERS[:2])], []),
    "a naming with a warning": ([NAMED_THE_5, dance(USUAL_WAGERS)], ["button.choice", "[role=switch]"]),
    "a naming that you're short for": ([NAMED_THE_5] * 2 + [dance(USUAL_WAGERS)], []),
    "a showdown": ([NAMED_THE_2], ["[aria-label='Next wager']"] * 8),
    "the last showdown": ([ALL_WRONG] * 6 + [LONG_TIE], ["[aria-label='Next wager']"] * 12 + [STANDINGS]),
}

PLACES = """() => [...document.querySelectorAll(".transport :is(button, input), .panel")].map(it => {
  const { x, y, width, height } = it.getBoundingClientRect();
  return [x, y + scrollY, width, height];
})"""


def set_window(width, height, font_size):
    player.resize(width, height)
    player.call("Page.setFontSizes", fontSizes={"standard": font_size})
    if player.run("() => getComputedStyle(document.documentElement).fontSize") != f"{font_size}px":
        sys.exit("the font size wasn't set")
    return f"At {width}×{height}, with text of {font_size} px"


def look_for_flaws(occasion, selector="*"):
    if flaws := player.run(FIND_FLAWS, selector):
        failures.append(f"{occasion}: {'; '.join(dict.fromkeys(flaws))}")


def drag_slider_through_replay(occasion):
    player.run("() => document.querySelector('[type=range]').scrollIntoView({ block: 'center' })")
    slider = player.run(BOX, "[type=range]")
    counts = []
    for step in range(-1, 42):
        kind = "mousePressed" if step < 0 else "mouseReleased" if step > 40 else "mouseMoved"
        x = slider["x"] + 1 + (slider["width"] - 2) * min(max(step, 0), 40) / 40
        y = slider["y"] + slider["height"] / 2
        player.call("Input.dispatchMouseEvent", type=kind, x=x, y=y, button="left", clickCount=1)
        counts.append(player.read(".count"))
    if list(dict.fromkeys(counts)) != [f"{count} of 7" for count in range(8)]:
        failures.append(f"{occasion}: dragging the slider gave only {sorted(set(counts))}")


def check_first_dance_on_a_phone():
    for font_size in [20, 24]:
        window = set_window(360, 640, font_size)
        player.open_ball([dance(USUAL_WAGERS[:3])])
        player.expect(".wagers b, .tally", "Pot 15 · Stake 8 Raise Stay Withdraw", window)
        look_for_flaws(f"{window}, after three raises", ".controls *, .place *")
        player.open_ball([dance(USUAL_WAGERS)])
        look_for_flaws(f"{window}, at the naming", ".namings *, .rack *")
        player.open_ball([NAMED_THE_2])
        player.press("ArrowRight")
        look_for_flaws(f"{window}, in the replay", ".dock *, .thought *, .transport *")
        drag_slider_through_replay(window)


def check_every_screen():
    phones = [(360, 640, 16), (360, 640, 18), (360, 640, 20), (360, 640, 24), (412, 915, 24)]
    for size in phones + [(540, 720, 24), (1100, 800, 24), (1366, 768, 20)]:
        window = set_window(*size)
        for screen, (dances, clicks) in SCREENS.items():
            player.open_ball(dances)
            look_for_flaws(f"{window}, at {screen}")
            places = player.run(PLACES)
            for number, selector in enumerate(clicks, 1):
                player.click(selector)
                look_for_flaws(f"{window}, at {screen}, after click {number}")
                if "wager" in selector and player.run(PLACES) != places:
                    failures.append(f"{window}, at {screen}, click {number} moved the controls or a panel")


with browser_and_site() as (browser, url):
    player, failures = Player(browser, url, HOLD_STILL), []
    player.call("Emulation.setScrollbarsHidden", hidden=True)
    player.open_page()
    check_first_dance_on_a_phone()
    check_every_screen()
    if failures:
        sys.exit("\n".join(failures))
