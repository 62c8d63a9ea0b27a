# Notes

## Open questions
None.

## Rules that must always hold
Rules 2 and 3 are about one action at a time, as the other rules below define it. With `orders` off, no order ever stands and no menu has extra entries.

1. Trying a move never changes my game, and never makes a sound.
2. Apart from my standing order's answers, and the `hold + release` frames of a button that I or my order picked, no frame is played without asking me unless every action would come to the same thing.
3. A menu offers everything that I could make happen, and nothing twice, apart from the extra entries for orders. I'm never asked when there's nothing to choose.
4. A menu waits as long as I need, unless my order to wait makes it run out: after `patience` ticks, or more where rule 12 needs them, or after one whole round if that's unset, counting from when the switch has rested. My press picks what I saw highlighted. One press answers one menu, even when the next opens straight away, so holding the switch, or a bounce, doesn't pick again.
5. My recording replays exactly on the bare console.
6. The trials fit in a frame's time, whatever the game does.
7. An order only saves presses. My recording is the one that I'd get by picking its action by hand wherever it answered or a menu ran out.
8. An order never presses a button past something new, and never waits past it without showing me every choice.
9. Once I've stopped an order, it starts nothing more.
10. The count that a menu gives the host is true: left alone, it runs out just when it said.
11. An order never starts an action in a tick in which my press wouldn't have counted.
12. A menu never runs out before each of its choices, and "stop", has had a full `dwell` in which I could pick it, whatever the settings are.

## Other rules
- The actions are waiting and the eight buttons, each alone. Two buttons are never held together.
- A picked button runs for all of its `hold + release` frames, and no menu opens in them. That's the move that the player chose.
- A picked wait plays exactly one frame, with no button down, whatever the settings are and whatever was merged with it. A menu that opens straight after it is a new one.
- Choices are the same when all 256 bytes match at the end of the lookahead, with no other button pressed on the way. So a button whose effect has worn off by then isn't offered.
- The console is the package's own, and its whole state is those 256 bytes.
- The trials are kept within a frame's time by fixed limits on the lookahead, a frame's instructions and a program's size, and not by a clock. So the menus are the same on every host.
- A menu lists waiting first, and then up, down, left, right, A, B, select and start. Merged actions are offered as the first of them.
- Waiting is offered even when the game would only stand still.
- Sound isn't part of the state, so a button that only makes a sound is never offered.
- A press while no menu is showing ends any order and picks nothing, and the switch still has to rest after it.
- A menu has something new if it lists an action that the menu before it didn't, shown or not. Merged actions aren't listed. Under an order for a direction, the opposite direction is never new.
- An order for a button answers each menu that lists it and has nothing new, and ends at any other.
- An order to wait answers a menu that has nothing new and comes straight after a wait that the order played. A plain "wait" that I picked isn't one of those, and nor is a frame in which the game went on by itself. Any other menu is shown, and then runs out.
- If a menu has been standing still, a press in the first tick in which the switch has rested picks its first entry, since that's what was highlighted.
- While a menu stands still, its `frames_left` stays at `dwell - 1`. Only `ticks_left()` includes the rest, and so does the demo's countdown.
- "Stop" has the preview of waiting, whose "keep" entry it replaces.
- Paused ticks aren't recorded, so a recording plays straight through.
- In Minecart, running out of oil restarts the same mine, and A plays again after the third.
