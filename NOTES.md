# Notes

## Rules that must always hold
These are in the player's words. An action is waiting, or one button alone. README.md explains the other terms.

1. Trying a move never changes my game, and never makes a sound.
2. My recording replays exactly on the bare console.
3. In a native or Wasm build, the trials fit in a frame's time, whatever the game does.
4. No frame is played without asking me unless every action would come to the same thing. The exceptions are my standing order's answers, and the `hold + release` frames of a button that I or my order picked.
5. A menu offers everything that one action could make happen, and nothing twice, apart from the extra entries for orders. I'm never asked when there's nothing to choose.
6. My press picks what I saw highlighted. One press answers one menu, even when the next opens straight away, so holding the switch, or a bounce, doesn't pick again.
7. A menu waits as long as I need, unless my order to wait makes it run out. Then it lasts for `patience` ticks, or one whole round if that's unset, counting from when the switch has rested. Whatever the settings are, it never runs out before each of its choices, and "stop", has had a full `dwell` in which I could pick it. Left alone, it runs out just when its count said.
8. An order never goes past something new without showing me that menu.
9. An order never starts an action in a tick in which my press wouldn't have counted, and once I've stopped it, it starts nothing more.
10. An order only saves presses. My recording is the one that I'd get by picking its action by hand wherever it answered or a menu ran out.

## Other rules
- A menu lists waiting first, and then up, down, left, right, A, B, select and start.
- Waiting is offered even when the game would only stand still.
- Sound isn't part of the state, so a button that only makes a sound is never offered.
- The menus are the same on every host, since fixed limits on the lookahead, a frame's instructions and a program's size are what keep the trials short.
- If a menu has been standing still, a press in the first tick in which the switch has rested picks its first entry, since that's what was highlighted.
- While a menu stands still, its `frames_left` stays at `dwell - 1`.
- The demo's countdown includes the time for which the space bar still counts as held.
- In Minecart, running out of oil restarts the same mine, and A plays again after the third.
