# Reviews

## 2027-01-07, of c24f3f5
No bug found. There are gaps for the owner to decide, below.

### What I tried
- An optimized build against a new model of README.md's rules, on 3,175 games and 4.3 million ticks, with drawn settings, `patience` and presses, and with the adapter copied and restored in play. Every state, sound, picture, menu, count and replay agreed.
- All 12,965 menus that Minecart can reach with the default `hold`, `release` and `lookahead`. No frame faults, the game never gets stuck, and each menu fits the demo's row.
- 1,964 cartridges made to be slow, with scattered stores, tiny loops and random jumps, at the longest lookahead. The slowest tick took 8 ms of 16.7.
- The demo in a real terminal: picking, keeping, running out, "stop", a held space bar, resizing, quitting, and input from a pipe. Its countdown keeps to the clock.
- The assembler on odd text, and on 65,535 instructions with a label each, which take 17 ms. slow/importer.sh passes.

### For the owner to decide
These follow the tickets or README.md, but could hurt a player. The worst is first. `orders` is on, and the other settings are the defaults unless they're given. Ticks count from 1, and "at N" means that the recording has N pads.

1. **With `patience` set, an order to wait can be all but impossible to stop, and can keep some choices out of reach.** This game reads the four directions in every other frame:

   ```asm
     load r1 200
     flip r1 1
     store r1 200
     jeq r1 0 end
     pad r0
     mask r0 15
     load r2 201
     add r2 r0
     store r2 201
   end:
   ```

   With the ticket's `patience: 360`, pick keep wait, in tick 602. Each menu then highlights wait, up and down, and runs out. In ten minutes, left, right and "stop" were never highlighted. The only other way out is a press with no menu showing, and that lasts 2 ticks, a thirtieth of a second, in every 362. With `patience: 600` every choice is reached, but the order is as hard to stop. Should every menu last long enough to reach "stop", or should there be a pause after one runs out?

2. **An early pick lets a new action go by without ever being highlighted.** Take the window game, with `jlt r1 4 end` and `jge r1 7 end` in place of `jne r1 4 end`, so that A works for three frames. With `patience: 100`, pick keep wait in tick 242. The menu at 3 has A, which is new. Pick its plain "wait" in tick 300, as README.md advises for choosing the moment. The menu at 4 has nothing new, so it runs out in tick 401, having highlighted only "wait". The order answers the one at 5, and A is gone. Should an action stay new, for rule 8, until it has been highlighted?

3. **Whether a fork can be taken depends on the fork before it.** In Minecart with `patience: 120`, pick up at 41 and keep wait at 65. The fork at 145 has wait and left, as the one at 65 did, so it runs out in tick 628 with left never highlighted. The fork at 225 has wait and up, and highlights both. Should every menu that's shown highlight all of its choices? That would settle 2, and the choices in 1.

4. **A menu with something new can outlast `patience`, which the ticket doesn't allow for.** In the window game with `patience: 100`, the menu at 3 opens in tick 257 and runs out in tick 617, where the ticket's words give 357. This is the open question in NOTES.md. I'd keep it, since A could otherwise never be picked there.

5. **An order runs on until the switch has rested.** In a game where right takes a step, the earliest press that stops "keep right" comes after 6 steps, or 23 with `pace: 0`.

The gaps that the owner has already accepted are as README.md says. An order to wait passes the sweep game's 9, and "keep start" passes the window game's A in a `release` frame. A game that needs two buttons at once, or a door that's open for less than `lookahead`, never gets a menu.

## 2027-01-07, again, of c86f57a
No bug found. I looked where the review above didn't, and its five gaps are still open.

### What I tried
- 3,000 drawn programs, from their text to each picture, note, fault, menu and replay, against a new model of README.md's console, with orders off. The text had odd names and labels, characters, strings, sums, tabs, CR LF and byte order marks. All agreed, in five builds: AVX-512, AVX2, development, Wasm and JavaScript.
- bench/main.stet on the other builds. The slowest tick took 12 ms with AVX2, and 11 ms in Wasm. For JavaScript, see 3 below.
- Minecart's menus with 13 other mixes of `hold`, `release` and `lookahead`: all that can be reached, or the first 100,000 with `hold: 8`. It can always be won, never faults or gets stuck, and no two ways at a fork have the same preview. With the defaults, 24 presses is the fewest without orders.
- Another project that adds the package. It proves `claim never panics` and `must terminate`, as README.md says. It also played cartridges built by hand: an empty one, a call past the end, 300 pages, and 65,535 loops.
- The demo with 16, 256 and all colors, at sizes from 0 by 0 to 500 by 200, and with Ctrl-C, Ctrl-Z, signals, a paste, 3,000 spaces at once and a terminal that stalls.

### For the owner to decide
The worst is first. In 1 and 2, `orders` is on, and the other settings are the defaults unless they're given. Both follow from the rule in NOTES.md that a switch which hasn't rested isn't a press.

1. **A menu's time runs while the switch can't answer it, so something new can go by with no way to pick it.** In the window game with `debounce: 255` and `patience: 360`, pick keep wait in tick 242. The menu at 3 highlights A in ticks 377 to 496, and runs out in tick 617. I tried a press in each of its ticks, and none picks A, since the switch is still resting. With `debounce: 240`, 15 ticks do, where the default gives 120. With `patience` unset, `debounce: 720` leaves none. With the default `debounce`, a hand that stays on the switch after that pick sees the menu run out in tick 977. Rule 8 holds only in that A was highlighted. The demo avoids this by not ticking while it rests, but any other host gets it. Should a menu that will run out wait until the switch has rested?

2. **Pressing again and again never stops an order.** Each press that comes too soon starts the rest afresh. In the game below, pick keep right in tick 362, and then press for one tick in every 45. After a minute and 80 presses the order still stands, and has taken 451 steps. One press in every 46 stops it at the first try, after 6. A player who picks "keep" by mistake may well tap like that, and a frame doesn't tell the host that the switch is resting. Should a later press stop an order, even if the switch hasn't rested?

   ```asm
     pad r0
     mask r0 8
     shr r0 3
     load r1 200
     add r1 r0
     store r1 200
   ```

3. **Built as JavaScript, the trials don't always fit in a frame.** This is with `stet build --js`, under node 22. In bench/main.stet, the median tick of the random jumps takes 18 to 19 ms, of 16.7. The busy game's first tick takes a third of a second, and still 63 ms with `lookahead: 2`, so README.md's advice for a slower host doesn't cure that one. Minecart had 2 to 6 late ticks in 20,000, of up to 22 ms. Should rule 6 be for native and Wasm builds only?

4. **With 16 colors, the demo's "faint cart" isn't faint.** With `TERM=xterm` and no `COLORTERM`, the first fork shows two carts that match pixel for pixel, so only its moving tells the preview from the real one. With 256 colors they differ. README.md asks only for "a color terminal". Should it ask for 256 colors?
