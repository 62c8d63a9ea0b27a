# Notes

## Open questions
- **Which console?** The spec names none, so the package defines its own. Its whole state is 256 bytes, which makes a copy cheap and an exact comparison possible.
- **When do two choices "lead to the same state"?** Here, when all 256 bytes match at the end of the lookahead, with no other button pressed on the way. So a button whose effect has worn off by then counts as waiting, even if a second button could have made use of it, as with a door that opens for a moment. A shorter lookahead offers such a button.
- **Are two buttons ever held together?** No. The spec says to try each button, so the actions are the eight buttons, each alone, and waiting.

## Rules that must always hold
1. Trying a move never changes my game, and never makes a sound.
2. The game only goes on without asking me when every action would come to the same thing.
3. A menu offers everything that I could make happen, and nothing twice. I'm never asked when there's nothing to choose.
4. A menu waits as long as I need, and my press picks what I saw highlighted. Holding the switch, or a bounce, doesn't pick again.
5. My recording replays exactly on the bare console.
6. The trials fit in a frame's time, whatever the game does.
