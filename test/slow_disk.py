#!/usr/bin/env python3
"""What a crash has taken comes back from the disk a moment late, and nothing saves over it first."""
import sys

from chromium import browser_and_site
from player import CHIPS, NOTE_SAVES, PRESS, Player
from saves import USUAL_WAGERS

# Plays on as soon as anything is drawn, which may be before the page has all of its save.
HASTY_PLAYER = f"""
new MutationObserver((_, observer) => {{
  if (!document.querySelector("main")) return;
  observer.disconnect();
  document.querySelector(".join button, button.choice")?.click();
  ({PRESS})("m");
}}).observe(document, {{ subtree: true, childList: true }});
"""

# Holds up the browser's answer each time that the page opens its storage on disk.
SLOW_DISK = """
const openDatabase = IDBFactory.prototype.open;
IDBFactory.prototype.open = function (...details) {
  const request = openDatabase.apply(this, details);
  request.addEventListener("success", event => {
    event.stopImmediatePropagation();
    setTimeout(() => request.dispatchEvent(new Event("success")), %d);
  }, { once: true });
  return request;
};
"""
BROKEN_DISKS = {
    "is refused": "IDBFactory.prototype.open = () => { throw new DOMException('', 'SecurityError') }",
    "never answers": SLOW_DISK % 1_000_000,
}

SCROLLED_BY = "() => new Promise(done => setTimeout(() => done(scrollY), 300))"


def check_haste_undoes_nothing(player):
    player.open_earlier_save(USUAL_WAGERS)
    player.click("button.pass")
    in_haste = SLOW_DISK % 500 + HASTY_PLAYER
    for first_script, occasion in [(in_haste, "After a hasty naming"), ("", "After a second crash")]:
        player.crash_and_reopen(first_script)
        player.expect(".own-mask", "You wore the jade 2.", occasion)
        player.expect(CHIPS, "104 168 108 100 0", occasion)


def check_rivals_wait_for_the_save(player):
    """The earlier save stops on the Contessa's turn, and her pause is shorter than the disk's."""
    player.open_earlier_save([])

    # Quitting puts that save on disk.
    player.visit("about:blank")
    browser.restart()
    player.open_another_window()
    player.expect(".guest .rank", "? 7 4 6", "After quitting")

    player.click("input[role=switch]")
    player.crash_and_reopen(SLOW_DISK % 2000 + NOTE_SAVES)
    player.expect(".dish b", "2", "After a crash, with a slow disk")
    if not all(dance["has_whisper"] for dance in player.noted_saves()):
        sys.exit("A rival wagered in the ball as it was before the whisper")


def check_reload_keeps_your_place(player):
    """But for a showdown, which comes with the page at its top."""
    player.resize(360, 640, is_phone=True)
    player.open_earlier_save(USUAL_WAGERS)
    for moment, part, wanted in [("naming", "button.pass b", 200), ("showdown", ".caption h2", 0)]:
        shown = player.read(part)
        player.run("() => scrollTo(0, 200)")
        player.reload()
        player.expect(part, shown, f"After a reload at the {moment}")
        if (found := player.run(SCROLLED_BY)) != wanted:
            sys.exit(f"After a reload at the {moment}, the page is scrolled by {found}, and not {wanted}")
        player.press("x")
        player.expect(".caption h2", "The showdown", "After a pass")


def check_page_needs_no_disk(player, trouble):
    player.open_earlier_save(USUAL_WAGERS)
    with Player(browser, url, BROKEN_DISKS[trouble]) as troubled:
        troubled.open_page()
        troubled.expect("button.pass b", "Pass", f"If the disk {trouble}")
        troubled.click("button.pass")
        troubled.expect(CHIPS, "104 168 108 100 0", f"If the disk {trouble}")


# Each check's window is closed after it, or the rivals would wager on there during the next.
with browser_and_site() as (browser, url):
    with Player(browser, url) as player:
        check_haste_undoes_nothing(player)
    with Player(browser, url) as player:
        check_rivals_wait_for_the_save(player)
    with Player(browser, url, SLOW_DISK % 300) as player:
        check_reload_keeps_your_place(player)
    for trouble in BROKEN_DISKS:
        with Player(browser, url) as player:
            check_page_needs_no_disk(player, trouble)
