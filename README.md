# oneswitch

This package lets someone with sore hands play a toy console with one switch. It includes the console, an assembler for its games and a sample game.

The adapter tries every button on copies of the console, a short way ahead. If they all lead to the same state, the game goes on by itself. Otherwise the game pauses, and a menu highlights each different choice in turn until the player presses the switch. The game needn't know about any of this, and what comes out is an ordinary recording of its buttons.

## Play the sample game

Run this in the package's folder, in a terminal of at least 64 by 24:

```sh
stet build demo/main.stet -o tmp/demo && tmp/demo
```

In Minecart, you gather every gem in three mines before the lamp's oil runs out. The space bar is the switch, and q quits. You can win in 24 presses, or in 11 with a [standing order](#standing-orders) to wait, which the demo calls "no button". A ♪ stands in for sound.

At a fork, a faint cart shows where the highlighted choice leads. That needs a terminal with 256 colors, since with 16 it looks just like the real cart.

A terminal can't tell a second press from a held key's repeat. So the demo counts the space bar as held until it has been quiet for just over two seconds, and forks and orders wait for that.

## Use it in a program

A program that uses the adapter is its *host*. These commands make one, where DIR is this package's folder. Adding the package proves it, which takes a few minutes.

```sh
stet new host tool empty
cd host
stet add DIR local/oneswitch
```

A host calls `tick` 60 times a second with the switch's position, and shows what it returns. Save this as src/main.stet. Its stand-in player picks "up" at Minecart's first fork.

```stet
import local/oneswitch { Adapter }
import local/oneswitch/console { Machine }
import local/oneswitch/minecart

fn main() {
  var adapter = Adapter.new(minecart.cartridge()), is_switch_down = false
  for _ in 0..180 {
    frame = adapter.tick(is_switch_down)

    // A real host draws frame.picture and frame.menu here, and sounds frame.note.
    is_switch_down = frame.menu is some(menu) and menu.choice().action is :up
    if frame.menu is some(menu) and is_switch_down {
      Console.print("{menu.choices.map(choice => choice.action)}")
    }
  }

  // The bare console shares no code with the trials. `console.replay` gives the same, faster.
  var bare = Machine {}
  for pad in adapter.recording { _ = bare.run_frame(adapter.cartridge, pad) }
  Console.print("{bare == adapter.machine}")
}
```

Then `stet run src/main.stet` prints the first menu's choices, and confirms that the recording replays:

```text
[wait, up, down]
true
```

### Ticks and frames

A *tick* is one call of `tick`, and a *frame* is one step of the game. A tick either plays one frame or leaves the game paused and silent, as it does while a menu is open. So ticks measure the player's time, and frames measure the game's. The recording has one *pad*, which is a byte of buttons, for each frame, so it plays straight through with no pauses.

Every tick returns a `Frame` to show, even if the game is paused. Its picture's pixels are places in `screen.palette`, and its note is a MIDI number.

### Menus

An *action* is one of the eight buttons, or waiting. The adapter tries each for `lookahead` frames, with no other button pressed on the way, and actions that end in the same state become one *choice*. A choice has the `action` that it plays, which is the first of them, and the others that were `merged` with it. `adapter.preview(choice)` draws where it leads.

A menu highlights its entries in turn from the first, and goes round again for as long as the player needs. A press picks the entry that the tick before highlighted. A picked button is held for `hold` frames and then let go for `release`, and no menu opens in that time. A picked wait always plays one frame with no button down, so the next menu may open straight away.

A press only counts if the switch has *rested*, which means that it wasn't down in any of the `debounce` ticks before. So a long hold, a bounce or a tremor picks once. A host that only hears of key repeats, and not of a key's release, has to bridge the gaps between them, as demo/main.stet does.

### Settings

`Adapter.new` also takes `Settings`:

| Setting | Default | Meaning |
|-|-|-|
| `hold` | 1 frame | This is how long a picked button is held. Raise it for a game that moves while a button is down, to get more from each press. |
| `release` | 1 frame | The button is then let go for this long, so that a game sees the next press as a new one. |
| `lookahead` | 24 frames | Each action is tried this far ahead. It can be from `hold + release` up to 30. |
| `dwell` | 120 ticks | Each entry of a menu is highlighted for this long. |
| `debounce` | 45 ticks | The switch has to be up for this long before another press counts. |
| `orders` | false | If this is true, menus offer [standing orders](#standing-orders). |
| `pace` | 6 ticks | The game pauses for this long before an order answers a menu. It can be 0. |
| `patience` | unset | This sets [how soon a menu runs out](#how-soon-a-menu-runs-out) under an order to wait. It's at least 1 tick. |

### Limits

Not every game can be won this way, and the adapter can't tell when one can't. It never offers:
- two buttons at once
- a button whose effect wears off within `lookahead`, even if it opens a door for a second button, or would do something if it were held for longer
- a move that only works during the `hold + release` frames of a button that was picked

A shorter `lookahead` offers a button that wears off, but also those that are only for show, which costs presses. With `hold: 1, release: 0` every frame is examined, but that can double the presses. Some games that wait for a fresh press then need a "wait" between two presses of one button. Others don't, since no button matters in the frame between, and the game goes on by itself.

A tick only fits in a sixtieth of a second in native and Wasm builds. Built as JavaScript it can take longer, even with a short `lookahead`. The adapter doesn't read a clock, so on a much slower native or Wasm host, shorten `lookahead`.

## Write a game

The console's whole state is 256 bytes of memory. Bytes 0 to 159 are a map of 16 by 10 tiles, each 4 pixels square. Bytes 160 to 171 are four sprites, each a tile (0 hides it), an x and a y. The rest are yours. Each frame runs the program from the top, with the byte registers r0 to r15 cleared.

`assembler.assemble(text)` makes a cartridge, or says which line is wrong. In this one, left and right move a dot:

```asm
define sprite 160
tile 1 0aa0 aaaa aaaa 0aa0   ; Four rows of colors.
  set r0 1
  store r0 sprite
  load r1 sprite+1
  pad r0
  jne r0 4 not_left
  sub r1 4
not_left:
  jne r0 8 not_right
  add r1 4
not_right:
  store r1 sprite+1
```

R is a register. V is a number, a name, a sum such as `r1+sprite+2`, or an ASCII character such as `'#'` or `' '`. Arithmetic wraps at 256.

| Line | What it does |
|-|-|
| `set`, `add`, `sub`, `shl` or `shr R V` | Sets R to V, or adds, subtracts or shifts by V |
| `mask`, `merge` or `flip R V` | Bitwise and, or and exclusive or |
| `load R V`, `store R V` | Reads or writes memory at V |
| `rom R V` | Sets R to byte V of the page that R names |
| `pad R` | Reads the buttons: up 1, down 2, left 4, right 8, A 16, B 32, select 64 and start 128 |
| `tone V` | Sounds a note for this frame, or none for 0 |
| `LABEL:`, `jump LABEL` | Marks a place, and goes to it |
| `jeq`, `jne`, `jlt` or `jge R V LABEL` | Jumps if R is equal to, not equal to, less than or at least V |
| `call LABEL`, `ret` | Calls and returns. The outermost `ret`, or the program's end, ends the frame |
| `define NAME V` | Names a value or a register, for the lines below |
| `page NAME`, then `bytes 1 'x' "text"` | Starts a read-only page of 256 bytes, and adds to it. A string can't hold a space, a `;` or a `"`, so write those as characters, as in `'"'` |
| `tile V ROW ROW ROW ROW` | Draws a tile, with a hex digit for each pixel's color. Color 0 is transparent in a sprite |

A cartridge holds 65,535 instructions and 256 pages. A frame ends early, with a `fault`, if it runs past 2,048 instructions, nests over 16 calls or reads a page that isn't there. The file games/minecart.txt is a whole game.

## Standing orders

With `orders` on, one press can keep an action going. A menu highlights its choices, and then a "keep" entry for each. Picking "keep" plays that choice, and makes its action the standing order, in place of any other.

The order then *answers* some menus, which aren't shown. The game pauses for `pace` ticks, and the next tick starts the action, just as if the player had picked it.

An order never answers a menu that has *something new*, which is an action that the menu before it didn't list, whether or not that one was shown. Merged actions don't count as listed. Under an order for a direction, the opposite direction is never new.

- **An order for a button** answers each menu that lists that button and has nothing new, even after the game has gone on by itself. At any other menu the order ends, and the menu opens as usual.
- **An order to wait** answers a menu that has nothing new and comes straight after a wait that the order played. That includes the wait from picking "keep", and one from running out. Any other menu is shown, with "stop" in place of "keep wait", and *runs out* if it's left alone, which plays the wait. Picking a plain choice leaves the order standing.

An order only sees which actions a menu lists, and not what they'd do, so it can pass a good moment. If A scores 1 in one frame and 9 in the next, an order to wait shows the first and passes the second. To choose the moment, stop the order, or pick a plain "wait", after which the next menu is shown.

### Stopping an order

To stop an order, rest, and then press once while no menu is showing. That picks nothing, and a menu that was being answered opens at once. If a menu is showing, pick "stop", which starts that menu again as a usual one.

An order waits until the switch has rested, so the player always gets that chance. Until then its pause *stands still*, even with `pace: 0`, and so does a menu that will run out, which highlights its first entry with all of its `dwell` still to come. A move that has begun still finishes, and the game still goes on by itself where there's nothing to choose.

A tap that comes too soon doesn't end an order, since it can't be told from a tremor. It only holds the order back, and the switch has to be up for a whole `debounce` again.

### How soon a menu runs out

A menu only runs out under an order to wait. Each one has its own count, which starts in the first tick in which it's open and the switch has rested. It lasts for one round of its entries, or for `patience` ticks if that's set. But it always reaches "stop": if a `dwell` for each choice and one more takes longer than `patience`, it lasts that long instead. The tick after that plays the wait, unless it has a press, which still picks the entry that was highlighted last.

So a short `patience` cuts off only "keep" entries, and a long one goes round again for a second look. With `patience: 360`, Minecart is won in 132 seconds in place of 164.

### What a host shows

| What | Where |
|-|-|
| The order that stands, if any | `frame.order` |
| A menu's entries, each `:play(action)`, `:keep(action)` or `:stop` | `menu.entries()` |
| The highlighted entry, and its place among them | `menu.entry()` and `menu.highlighted_entry()` |
| That entry's choice, to preview, and its place in `menu.choices` | `menu.choice()` and `menu.highlighted` |
| How many more ticks the highlight lasts, apart from any in which the menu stands still | `menu.frames_left` |
| Whether the menu will run out, and how soon | `menu.will_run_out()` and `menu.ticks_left()` |

The choice for "stop" is waiting. A tick of an order's pause has no menu.

`menu.ticks_left()` is how many more ticks will show the menu if the switch stays up, so it's 0 in the last of them. It includes any rest that's still needed, so a tap that comes too soon can raise it. It's an i128, since a round can be too long for an Int.

## What's proved, and what's tested

### Proved

These are proved of the code that a host calls, for every cartridge, all settings and any use of the switch. "The bare console" is `Machine.run_frame` and `screen.draw`. The claims on `Adapter.tick` have the same headings, and rules.stet spells them out. The others are on `Adapter` and its other methods, on `Menu` and on `console.replay`.

**The game**
- The recording, played on the bare console, gives exactly the real game's state. `console.replay` gives the same state.
- A paused tick changes neither the game nor the recording, and has no sound. Every other tick adds one pad to the recording, and gives the bare console's state, note and fault for that pad. So no trial alters the game or is heard.
- Each picture and preview is the one that the bare console draws.

**The menus**
- Unless a picked action is being played, the game goes on by itself, with no button down, exactly when all nine actions lead to the same state. Otherwise a menu comes up.
- A menu has one choice for each state that an action leads to, and at least two. The choices, and the actions merged in each, are in the order of `Action.all`.
- A menu has the entries that this page says, and highlights each in turn for `dwell` ticks, from the first.

**Running out**
- A menu has a count just when it's under an order to wait. Only such a menu stands still, and only until the switch has rested.
- Left alone, it lasts exactly as long as [this page says](#how-soon-a-menu-runs-out), and its count is true.

**The switch**
- A press counts exactly when the switch has rested, and picks what was highlighted, or nothing if there was no menu.
- A picked action is played for just the frames that [this page says](#menus). At the end of the lookahead the real game is at the choice's `outcome`, unless the player or an order has picked another since.

**Orders**
- An order answers just the menus that [this page says](#standing-orders). It pauses until the switch has rested, and then for exactly `pace` ticks. Its action is one of that menu's choices, and is played just as a picked one is.
- Only "keep" gives an order, and it only ends in the ways above. One that's stopped ends in that tick, and starts nothing more.
- With `orders` off, no order ever stands, and the game never pauses without a menu.

**Harm that never comes to the player**
- Outside a move that was picked, only an order ever passes a real choice. However long an order has stood, it only answers a menu whose actions were all listed in the last menu shown, apart from the opposite of its direction.
- Without an order to wait, only a press closes a menu.
- Whatever the settings are, a menu never runs out before each choice, and "stop", has had a full `dwell` in which a press would pick it.
- No action starts in a tick in which a press wouldn't have counted.

**The work**
- `Adapter.new`, `tick`, `preview`, `console.replay`, `assembler.assemble` and `Machine.run_frame` always end, and never panic unless memory runs out. `Machine.run_frame` never allocates.
- A tick runs at most 271 frames of the bare console, and at most 115,000 units of work in the [lanes](#how-its-fast) that run many trials at once. A unit is about one instruction.

The proofs don't say that a game can be won with these actions. And they count a menu as shown once it has opened, so if the player answers it early, the entries that they didn't wait for count too.

Each `never` in the code is proved not to be reached, though it's still checked at run time. A program that imports the package can say `must terminate`. For panics, it should put `claim never panics` on its own function, since its `must not panic` doesn't use this package's claims.

### Only tested

- The proofs take the bare console and the table of actions as they are. Tests check that each instruction, each action's pad and the drawing are as this page says.
- Tests check that the lanes' count of their work is a fair one. How long a tick takes is only measured, by bench/main.stet.
- Code that always fell back on the plain trials would meet every claim. Tests check that the lanes and the remembered loops and menus get used, and that only so many menus are remembered.
- What the assembler makes of a text is only tested, and so are the sample game and the demo.

The tests also compare the adapter with a model that shares none of its trials, on drawn games with loops, calls and lingering buttons, at lookaheads up to 30, with orders on and off. Simpler drawn games do the same for `patience`. And they make an order's recording again by hand, with orders off.

To check all this yourself, run `stet prove --thorough` and `stet test --thorough --scripts`. Then `sh slow/importer.sh` adds the package to a new program, and checks what that program is told.

### Reading the proofs

The folder proofs/ has the models and the lemmas, and none of it is compiled. Each layer is tied to the one before it.

| Code | Files in proofs/ | What's shown |
|-|-|-|
| console.stet | bare | A frame, one instruction at a time |
| program.stet, liveness.stet | model, translation | The joined steps end each frame in the same way, whatever is in dead registers |
| processor.stet, runner.stet | sharing, tracing, memos | A shared step or a skipped loop is right for each machine that a processor stands for |
| group.stet, lanes.stet | columns, groups, regrouping | So is each step on rows, each split and each join |
| forecast.stet, history.stet | foresight, packing | The lanes and the history give what plain trials would |
| screen.stet, canvas.stet | pixels | A redrawn picture has each pixel of a fresh one |
| oneswitch.stet, rules.stet | ticking | Each part of a tick pauses or plays one frame, as the order and the menu say |

## How it's fast

- **The trials of many frames run together** (forecast.stet). They're all at the same moment of the game, and differ in only a few bytes. So 128 machines share one processor for what they have in common, and the rest is done with vector instructions (lanes.stet and group.stet). The real game takes its waiting frames from the lane that waits.
- **Instructions are joined** into steps (program.stet), and **a loop is skipped** if it has just run on the same inputs (runner.stet). `console.replay` does both too.
- **A menu that has come up twice is remembered,** with the way to it (history.stet).
- **Only what changes is redrawn** (canvas.stet).

None of this changes an answer. `Machine.run_frame`, `screen.draw` and trials.stet are the plain versions. The adapter falls back on the plain trials where one menu follows another, or where the lanes would be more work.

## Speed

These are measured in a native build, on one core of an x86-64 server with AVX-512. With only AVX2, the busy game takes about a third longer.

bench/sessions.stet plays whole sessions. It reads every picture, previews the highlighted choice, and replays the recording at the end.

| Session | Time | Peak memory |
|-|-|-|
| Five hours of Minecart | 0.2 s | 0.9 MB |
| An hour of a busy game, with the longest lookahead | 0.9 s | 0.8 MB |

bench/main.stet times single ticks. One runs at most 271 plain frames of the console, after about a fifth as much work in the lanes. A frame lasts 16.7 ms.

| Game | Median | Slowest |
|-|-|-|
| An hour of Minecart | under 0.001 ms | 0.1 ms |
| The busy game | 0.004 ms | 0.7 ms |
| An endless loop, with the longest lookahead | 0.9 ms | 1.7 ms |
| Random jumps through the largest program, with the longest lookahead | up to 8 ms | 13 ms |

Orders don't make a tick slower, but with `pace: 0` every tick may run trials.
