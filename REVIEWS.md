# Reviews

## 2027-01-07, of c24f3f5
No bug found. There are gaps for the owner to decide, below.

### What I tried
- An optimized build against a new model of README.md's rules, on 3,175 games and 4.3 million ticks, with drawn settings, `patience` and presses, and with the adapter copied and restored in play. Every state, sound, picture, menu, count and replay agreed.
- All 12,965 menus that Minecart can reach with the default `hold`, `release` and `lookahead`. No frame faults, the game never gets stuck, and each menu fits the demo's row.
- 1,964 cartridges made to be slow, with scattered stores, tiny loops and random jumps, at the longest lookahead. The slowest tick took 8 ms of 16.7.
- The demo in a real terminal: picking, keeping, running out, "stop", a held space bar, resizing, quitting, and input from a pipe. Its countdown keeps to the clock.
- The assembler on odd text, and on 65,535 instructions with a label each, which take 17 ms. slow/importer.sh passes.

### For the owner to decide
These follow the tickets or README.md, but could hurt a player. The worst is first. `orders` is on, and the other settings are the defaults unless they're given. Ticks count from 1, and "at N" means that the recording has N pads.

1. **With `patience` set, an order to wait can be all but impossible to stop, and can keep some choices out of reach.** This game reads the four directions in every other frame:

   ```asm
     load r1 200
     flip r1 1
     store r1 200
     jeq r1 0 end
     pad r0
     mask r0 15
     load r2 201
     add r2 r0
     store r2 201
   end:
   ```

   With the ticket's `patience: 360`, pick keep wait, in tick 602. Each menu then highlights wait, up and down, and runs out. In ten minutes, left, right and "stop" were never highlighted. The only other way out is a press with no menu showing, and that lasts 2 ticks, a thirtieth of a second, in every 362. With `patience: 600` every choice is reached, but the order is as hard to stop. Should every menu last long enough to reach "stop", or should there be a pause after one runs out?

2. **An early pick lets a new action go by without ever being highlighted.** Take the window game, with `jlt r1 4 end` and `jge r1 7 end` in place of `jne r1 4 end`, so that A works for three frames. With `patience: 100`, pick keep wait in tick 242. The menu at 3 has A, which is new. Pick its plain "wait" in tick 300, as README.md advises for choosing the moment. The menu at 4 has nothing new, so it runs out in tick 401, having highlighted only "wait". The order answers the one at 5, and A is gone. Should an action stay new, for rule 8, until it has been highlighted?

3. **Whether a fork can be taken depends on the fork before it.** In Minecart with `patience: 120`, pick up at 41 and keep wait at 65. The fork at 145 has wait and left, as the one at 65 did, so it runs out in tick 628 with left never highlighted. The fork at 225 has wait and up, and highlights both. Should every menu that's shown highlight all of its choices? That would settle 2, and the choices in 1.

4. **A menu with something new can outlast `patience`, which the ticket doesn't allow for.** In the window game with `patience: 100`, the menu at 3 opens in tick 257 and runs out in tick 617, where the ticket's words give 357. This is the open question in NOTES.md. I'd keep it, since A could otherwise never be picked there.

5. **An order runs on until the switch has rested.** In a game where right takes a step, the earliest press that stops "keep right" comes after 6 steps, or 23 with `pace: 0`.

The gaps that the owner has already accepted are as README.md says. An order to wait passes the sweep game's 9, and "keep start" passes the window game's A in a `release` frame. A game that needs two buttons at once, or a door that's open for less than `lookahead`, never gets a menu.
