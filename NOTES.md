# Notes

## Open questions
- **Which console?** The spec names none, so the package defines its own. Its whole state is 256 bytes, which makes a copy cheap and an exact comparison possible.
- **When do two choices "lead to the same state"?** Here, when all 256 bytes match at the end of the lookahead, with no other button pressed on the way. So a button whose effect has worn off by then counts as waiting, even if a second button could have made use of it, as with a door that opens for a moment. If A opens it for 15 frames, and up goes through, the default settings never ask, and the game can't be won. A shorter lookahead offers such a button, but also those that are only for show, which costs presses.
- **Are two buttons ever held together?** No. The spec says to try each button, so the actions are the eight buttons, each alone, and waiting. So a game that needs right and A together can't be won with any settings. Trying pairs would take four times the trials, and make longer menus.
- **Does a frame inside an action count as a skipped choice?** No. A picked button runs for all of its `hold + release` frames, which is two by default, so a move that only works in one of them is never offered. A wait is one frame. With `hold: 1, release: 0` every frame is examined, but that can double the presses, and a game that waits for a fresh press then needs a "wait" between two presses of one button.
- **How do the trials fit in a frame's time?** By fixed limits on the lookahead, a frame's instructions and a program's size, and not by a clock. So the menus are the same on every host.

## Rules that must always hold
Rules 2 and 3 are about one action at a time, as the questions above define it.

1. Trying a move never changes my game, and never makes a sound.
2. Apart from the `hold + release` frames of a button that I picked, no frame is played without asking me unless every action would come to the same thing.
3. A menu offers everything that I could make happen, and nothing twice. I'm never asked when there's nothing to choose.
4. A menu waits as long as I need, and my press picks what I saw highlighted. One press answers one menu, even when the next opens straight away, so holding the switch, or a bounce, doesn't pick again.
5. My recording replays exactly on the bare console.
6. The trials fit in a frame's time, whatever the game does.

## Other rules
- A menu lists waiting first, and then up, down, left, right, A, B, select and start. Merged actions are offered as the first of them.
- Waiting is offered even when the game would only stand still.
- Sound isn't part of the state, so a button that only makes a sound is never offered.
- A press while no menu is showing does nothing, but the switch still has to rest after it.
- Paused ticks aren't recorded, so a recording plays straight through.
- In Minecart, running out of oil restarts the same mine, and A plays again after the third.
