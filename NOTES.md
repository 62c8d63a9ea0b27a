# Notes

## Open questions
- **Which console?** The spec names none, so the package defines its own. Its whole state is 256 bytes, which makes a copy cheap and an exact comparison possible.
- **When do two choices "lead to the same state"?** Here, when all 256 bytes match at the end of the lookahead, with no other button pressed on the way. So a button whose effect has worn off by then counts as waiting, even if a second button could have made use of it, as with a door that opens for a moment. A shorter lookahead offers such a button.
- **Are two buttons ever held together?** No. The spec says to try each button, so the actions are the eight buttons, each alone, and waiting.
- **Does a frame inside an action count as a skipped choice?** No. A picked action runs for all of its `hold + release` frames, which is two by default. With `hold: 1, release: 0` every frame is examined, but a game that waits for a fresh press then needs a "wait" between two presses of one button.
- **How do the trials fit in a frame's time?** By fixed limits on the lookahead, a frame's instructions and a program's size, and not by a clock. So the menus are the same on every host.

## Rules that must always hold
1. Trying a move never changes my game, and never makes a sound.
2. The game only goes on without asking me when every action would come to the same thing.
3. A menu offers everything that I could make happen, and nothing twice. I'm never asked when there's nothing to choose.
4. A menu waits as long as I need, and my press picks what I saw highlighted. Holding the switch, or a bounce, doesn't pick again.
5. My recording replays exactly on the bare console.
6. The trials fit in a frame's time, whatever the game does.

## Other rules
- A menu lists waiting first, and then up, down, left, right, A, B, select and start. Merged actions are offered as the first of them.
- Waiting is offered even when the game would only stand still.
- Sound isn't part of the state, so a button that only makes a sound is never offered.
- A press while no menu is showing does nothing, but the switch still has to rest after it.
- Paused ticks aren't recorded, so a recording plays straight through.
- In Minecart, running out of oil restarts the same mine, and A plays again after the third.
