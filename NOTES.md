# Notes

## Open questions
None.

## Rules that must always hold
Rules 2 and 3 are about one action at a time, as the other rules below define it.

1. Trying a move never changes my game, and never makes a sound.
2. Apart from the `hold + release` frames of a button that I picked, no frame is played without asking me unless every action would come to the same thing.
3. A menu offers everything that I could make happen, and nothing twice. I'm never asked when there's nothing to choose.
4. A menu waits as long as I need, and my press picks what I saw highlighted. One press answers one menu, even when the next opens straight away, so holding the switch, or a bounce, doesn't pick again.
5. My recording replays exactly on the bare console.
6. The trials fit in a frame's time, whatever the game does.

## Other rules
- The actions are waiting and the eight buttons, each alone. Two buttons are never held together.
- A picked button runs for all of its `hold + release` frames, and no menu opens in them. That's the move that the player chose.
- A picked wait plays exactly one frame, with no button down, whatever the settings are and whatever was merged with it. A menu that opens straight after it is a new one.
- Choices are the same when all 256 bytes match at the end of the lookahead, with no other button pressed on the way. So a button whose effect has worn off by then isn't offered.
- The console is the package's own, and its whole state is those 256 bytes.
- The trials are kept within a frame's time by fixed limits on the lookahead, a frame's instructions and a program's size, and not by a clock. So the menus are the same on every host.
- A menu lists waiting first, and then up, down, left, right, A, B, select and start. Merged actions are offered as the first of them.
- Waiting is offered even when the game would only stand still.
- Sound isn't part of the state, so a button that only makes a sound is never offered.
- A press while no menu is showing does nothing, but the switch still has to rest after it.
- Paused ticks aren't recorded, so a recording plays straight through.
- In Minecart, running out of oil restarts the same mine, and A plays again after the third.
