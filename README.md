# oneswitch

An adapter that lets someone with sore hands play a toy console with one switch.

Before each frame that the player hasn't already chosen, it tries every button on copies of the machine, a short way ahead. If they all lead to the same state, the game goes on by itself. Otherwise it pauses, and highlights each different choice in turn until the switch is pressed. There's no hurry, since a menu never times out, unless the player has given an order to wait. The game needn't know about any of this, and what comes out is an ordinary recording, with one byte of buttons for each frame.

## Play the sample game

    stet build demo/main.stet -o tmp/demo && tmp/demo

Minecart has three mines, and can be won in 24 presses, or in 11 with a [standing order](#standing-orders) to wait. Gather every gem before the lamp's oil runs out. The space bar is the switch, and q quits. A terminal can't tell a second press from a held key's repeat, so a fork waits until the space bar has been quiet for just over two seconds, and so does an order. At a fork, a faint cart shows where the highlighted choice leads. Orders are on, and the line under the menu says which stands, how to stop it and when a menu will run out. Waiting is called "no button" there. The demo needs a color terminal of 64 by 24, and shows a ♪ in place of sound.

## Use it

Add the package with `stet add DIR local/oneswitch`, where DIR is this folder. Call `tick` 60 times a second with the switch's position, and show the frame that it returns. Here a stand-in player picks "up" at the first fork:

```stet
import local/oneswitch { Adapter }
import local/oneswitch/console { Machine }
import local/oneswitch/minecart

fn main() {
  var adapter = Adapter.new(minecart.cartridge()), is_switch_down = false
  for _ in 0..180 {
    frame = adapter.tick(is_switch_down)

    // A real host draws frame.picture and frame.menu here, and sounds frame.note.
    is_switch_down = frame.menu is some(menu) and menu.choice().action is :up
    if frame.menu is some(menu) and is_switch_down {
      Console.print("{menu.choices.map(choice => choice.action)}")  // [wait, up, down]
    }
  }

  // The bare console shares no code with the trials. `console.replay` gives the same, faster.
  var bare = Machine {}
  for pad in adapter.recording { _ = bare.run_frame(adapter.cartridge, pad) }
  Console.print("{bare == adapter.machine}")  // true
}
```

An *action* is one of the eight buttons, or waiting. Each choice in a menu has the `action` that it plays and those that were `merged` with it, and `adapter.preview(choice)` draws where it leads. A picture's pixels are places in `screen.palette`, and a note is a MIDI number.

Picking "wait" plays one frame with no button down, whatever the settings are and whatever was merged with it. So the next menu may open straight away. It starts from its first choice, and needs a new press.

`Adapter.new` also takes `Settings`, whose numbers are all in frames:

| Setting | Default | Meaning |
|-|-|-|
| `hold` | 1 | How long a picked button is held. Raise it for a game that moves while a button is down, to get more from each press. |
| `release` | 1 | How long it's then let go, so that a game sees the next one as a new press. No menu opens until that's over. |
| `lookahead` | 24 | How far each action is tried, from `hold + release` up to 30. An effect that has worn off by then isn't offered. |
| `dwell` | 120 | How long each entry of a menu is highlighted. |
| `debounce` | 45 | How long the switch has to be up before another press counts. An order waits for that too. |
| `orders` | false | Whether menus offer standing orders. |
| `pace` | 6 | How long the game pauses before an order answers a menu, from 0 up. |
| `patience` | unset | How long a menu lasts under an order to wait, from 1 up, in place of one round. It never cuts off a choice or "stop". See [How soon a menu runs out](#how-soon-a-menu-runs-out). |

A host that only hears of key repeats, and not of a key's release, has to bridge the gaps between them, as demo/main.stet does.

Not every game can be won this way, and the adapter can't tell when one can't. It never offers:
- two buttons at once
- a button whose effect wears off within `lookahead`, even if it opens a door for a second button, or would do something if it were held for longer
- a move that only works during the `hold + release` frames of a button that was picked

A shorter `lookahead` offers a button that wears off, but also those that are only for show, which costs presses. With `hold: 1, release: 0` every frame is examined, but that can double the presses, and a game that waits for a fresh press then needs a "wait" between two presses of one button.

## Standing orders

With `orders` on, one press can keep an action going. A menu highlights its choices, and then a "keep" entry for each. Picking "keep" plays that choice, and makes its action the standing order, in place of any other.

The order then *answers* some menus, which aren't shown. The game pauses for `pace` ticks, silent and unrecorded, and the next tick starts the action. The recording is the one that picking it by hand would give.

It never answers a menu that has *something new*, which is an action that the menu before it didn't list, whether or not that one was shown. Merged actions don't count as listed. Under an order for a direction, the opposite direction is never new.

| An order | Answers a menu with nothing new | At any other menu |
|-|-|-|
| For a button | If it lists that button, even after the game has gone on by itself | The order ends, and the menu opens as usual. |
| To wait | If it comes straight after a wait that the order played, including the one from picking "keep" and one from running out | The menu is shown for one round, or as `patience` says, with "stop" in place of "keep wait". If the tick after that has no press, it *runs out*, and that tick plays the wait. |

Picking a plain choice leaves an order to wait standing. Picking "stop" ends it, and starts the menu again as a usual one.

**An order waits until the switch has rested.** The switch has *rested* in a tick if a press in that tick would count. Until it has, an order's pause and a menu that will run out both stand still, even with `pace: 0`, and then their time runs as if they had just come up. Meanwhile the game is paused, silent and unrecorded, and a menu highlights its first entry, with all of its `dwell` still to come. A move that has begun still finishes, and the game still goes on by itself where there's nothing to choose.

**To stop any order, rest, and then press once** while no menu is showing. That picks nothing, and a menu that was being answered opens at once. If a menu is showing, pick "stop".

**A tap that comes too soon doesn't end an order,** since it can't be told from a tremor. It only holds the order back, and the switch has to be up for a whole `debounce` again.

**An order can pass a good moment at which nothing new is listed.** It only sees which actions a menu lists, and not what they'd do. If A scores 1 in one frame and 9 in the next, an order to wait shows the first and passes the second. To choose the moment, stop the order, or pick a plain "wait", after which the next menu is shown.

A host that turns orders on has these to show:

| What | Where |
|-|-|
| The order that stands, if any | `frame.order` |
| A menu's entries, each `:play(action)`, `:keep(action)` or `:stop` | `menu.entries()` |
| The highlighted entry, and its place among them | `menu.entry()` and `menu.highlighted_entry()` |
| That entry's choice, to preview, and its place in `menu.choices`. For "stop" it's waiting | `menu.choice()` and `menu.highlighted` |
| Whether the menu will run out | `menu.will_run_out()` |
| If so, how many more ticks will show it if the switch is up from the next tick on. That includes any rest that's still needed, so a touch that comes too soon can raise it. It's 0 in the last of them, and an i128, since a round can be too long for an Int | `menu.ticks_left()` |

A frame of an order's pause has no menu, and adds nothing to the recording.

### How soon a menu runs out

With `patience` set, a menu that's shown under an order to wait lasts for that many ticks, counting from the first in which it's open and the switch has rested. If the next tick has no press, it runs out, wherever the highlight is. A press in that tick still picks the entry that was highlighted last. Each menu starts its own count, and without an order to wait a menu never runs out.

The entries and their `dwell` don't change. So a short `patience` cuts off "keep" entries, and a long one goes round again for a second look. With `patience: 360`, Minecart is won in 132 seconds in place of 164.

**Every menu reaches "stop".** If a `dwell` for each choice, and one more for "stop", takes longer than `patience`, the menu lasts that long instead. `menu.ticks_left()` includes that time.

## Write a game

The console's whole state is 256 bytes of memory. Bytes 0 to 159 are a map of 16 by 10 tiles, each 4 pixels square. Bytes 160 to 171 are four sprites, each a tile (0 hides it), an x and a y. The rest are yours. Each frame runs the program from the top, with the byte registers r0 to r15 cleared.

`assembler.assemble(text)` makes a cartridge, or says which line is wrong. In this one, left and right move a dot:

```asm
define sprite 160
tile 1 0aa0 aaaa aaaa 0aa0   ; Four rows of colors.
  set r0 1
  store r0 sprite
  load r1 sprite+1
  pad r0
  jne r0 4 not_left
  sub r1 4
not_left:
  jne r0 8 not_right
  add r1 4
not_right:
  store r1 sprite+1
```

R is a register. V is a number, a name, a sum such as `r1+sprite+2`, or an ASCII character such as `'#'` or `' '`. Arithmetic wraps at 256.

| Line | What it does |
|-|-|
| `set`, `add`, `sub`, `shl` or `shr R V` | Sets R to V, or adds, subtracts or shifts by V |
| `mask`, `merge` or `flip R V` | Bitwise and, or and exclusive or |
| `load R V`, `store R V` | Reads or writes memory at V |
| `rom R V` | Sets R to byte V of the page that R names |
| `pad R` | Reads the buttons: up 1, down 2, left 4, right 8, A 16, B 32, select 64 and start 128 |
| `tone V` | Sounds a note for this frame, or none for 0 |
| `LABEL:`, `jump LABEL` | Marks a place, and goes to it |
| `jeq`, `jne`, `jlt` or `jge R V LABEL` | Jumps if R is equal to, not equal to, less than or at least V |
| `call LABEL`, `ret` | Calls and returns. The outermost `ret`, or the program's end, ends the frame |
| `define NAME V` | Names a value or a register, for the lines below |
| `page NAME`, then `bytes 1 'x' "text"` | Starts a read-only page of 256 bytes, and adds to it. A string can't hold a space, a `;` or a `"`, so write those as characters, as in `'"'` |
| `tile V ROW ROW ROW ROW` | Draws a tile, with a hex digit for each pixel's color. Color 0 is transparent in a sprite |

A cartridge holds 65,535 instructions and 256 pages. A frame ends early, with a `fault`, if it runs past 2,048 instructions, nests over 16 calls or reads a page that isn't there. games/minecart.txt is a whole game.

## How it's fast

- **The trials of many frames run together** (forecast.stet). They're all at the same moment of the game, and differ in only a few bytes. So 128 machines share one processor for what they have in common, and the rest is done with vector instructions (lanes.stet and group.stet). The real game takes its waiting frames from the lane that waits.
- **Instructions are joined** into steps (program.stet), and **a loop is skipped** if it has just run on the same inputs (runner.stet). `console.replay` does both too.
- **A menu that has come up twice is remembered,** with the way to it (history.stet).
- **Only what changes is redrawn** (canvas.stet).

None of this changes an answer. `Machine.run_frame`, `screen.draw` and trials.stet are the plain versions. The adapter falls back on the plain trials where one menu follows another, or where the lanes would be more work.

## What's proved, and what's tested

These are proved of the code that a host calls, for every cartridge, all settings and any use of the switch. "The bare console" is `Machine.run_frame` and `screen.draw`. The claims are on `Adapter` and its methods in oneswitch.stet, on `Menu` in scanning.stet, and on `replay` in console.stet.

**The game**
- The recording, played on the bare console, gives exactly the real game's state. `console.replay` gives the same state.
- While a menu is open or an order pauses, the game and the recording don't change, and there's no sound. Every other tick adds one pad to the recording, and gives the bare console's state, note and fault for that pad. So no trial alters the game or is heard.
- Each picture and preview is the one that the bare console draws.

**The menus**
- Unless a picked action is being played, the game goes on by itself exactly when all nine actions lead to the same state at the end of the lookahead. It does so with no button down. Otherwise a menu comes up, which is shown unless an order answers it.
- A menu has one choice for each state that an action leads to, and at least two. Each choice plays the first action that leads to its `outcome`, and `merged` has all the others that do. Both are in the order of `Action.all`.
- A menu's entries are its choices, and with `orders` on, then a "keep" for each. It highlights each in turn for `dwell` ticks, from the first, and goes round again until there's a press or it runs out.

**Running out**
- A menu runs out under an order to wait, and only then. Such a menu has "stop" in place of "keep wait".
- It stands still at the start of its first entry's `dwell` until the switch has rested. No other menu stands still.
- From then on, left alone, it lasts exactly one round. If `patience` is set, it lasts for that many ticks, or for a `dwell` for each choice and one more, whichever is longer.
- So whatever the settings are, it never runs out before each choice, and "stop", has had a full `dwell` in which a press would pick it.
- A menu has a count, `ticks_left()`, just when it will run out. If the switch stays up, that many more ticks show it, and the next plays the wait.

**The switch**
- A press counts exactly when the switch is down, and wasn't in any of the `debounce` ticks before. It picks the entry that the last frame highlighted, and picks nothing if there was no menu.
- A picked choice's button is held for `hold` frames, and then none is for `release`. If it's to wait, just one frame is played, with no button down. At the end of the lookahead the real game is at the choice's `outcome`, unless the player or an order has picked another since.

**Orders**
- An order answers just the menus that "Standing orders" says. It pauses until the switch has rested, and then for exactly `pace` ticks. Its action is one of that menu's choices, and is played just as a picked one is. So is the wait when a menu runs out.
- No action starts in a tick in which a press wouldn't have counted.
- However long an order has stood, it only answers a menu whose actions were all listed in the last menu shown. The one exception is the opposite of the order's direction.
- Only "keep" gives an order. "Stop", or a press with no menu showing, ends it in that tick, and it starts nothing more. An order for a button also ends when a menu is shown, and otherwise an order stands until it's replaced.
- With `orders` off, no order ever stands, and the game never pauses without a menu.

**The work**
- `Adapter.new`, `tick`, `preview`, `console.replay`, `assembler.assemble` and `Machine.run_frame` always end, and never panic unless memory runs out. `Machine.run_frame` never allocates.
- A tick runs at most 271 frames of the bare console, and at most 115,000 units of work in the lanes. A unit is about one instruction.

The proofs stop here. They don't say that a game can be won with these actions.

A menu counts as *shown* once it has opened. So if the player answers it early, the entries that they didn't wait for count too.

These are only tested:
- That each instruction, each action's pad and the drawing are as this page says. The proofs take the bare console and the table of actions as they are.
- That the lanes' count of their work is a fair one. How long a tick takes is only measured, by bench/main.stet, which the gate doesn't run.
- That the lanes and the remembered loops and menus get used. Code that always fell back on the plain versions would meet every claim.
- The limits on what the history keeps.
- What the assembler makes of a text, the sample game and the demo.

The tests also compare the adapter with a model that shares none of its trials, on drawn games with loops, calls and lingering buttons, at lookaheads up to 30, with orders on and off. Simpler drawn games do the same for `patience`. And they make an order's recording again by hand, with orders off.

Each `never` in the code is proved not to be reached, though it's still checked at run time. A program that imports the package can say `must terminate`. For panics, it should put `claim never panics` on its own function, since its `must not panic` doesn't use this package's claims. `sh slow/importer.sh` checks what such a program is told when it adds the package. That proves the package again, which takes minutes, so the gate doesn't run it.

### Reading the proofs

proofs/ has the models and the lemmas, and none of it is compiled. Each layer is tied to the one before it.

| Code | Files in proofs/ | What's shown |
|-|-|-|
| console.stet | bare | A frame, one instruction at a time |
| program.stet, liveness.stet | model, translation | The joined steps end each frame in the same way, whatever is in dead registers |
| processor.stet, runner.stet | sharing, tracing, memos | A shared step or a skipped loop is right for each machine that a processor stands for |
| group.stet, lanes.stet | columns, groups, regrouping | So is each step on rows, each split and each join |
| forecast.stet, history.stet | foresight, packing | The lanes and the history give what plain trials would |
| screen.stet, canvas.stet | pixels | A redrawn picture has each pixel of a fresh one |
| oneswitch.stet | ticking | Each part of a tick pauses or plays one frame, as the order and the menu say |

## Speed

These are measured on one core of an x86-64 server with AVX-512. With only AVX2, the busy game takes about a third longer.

bench/sessions.stet plays whole sessions. It reads every picture, previews the highlighted choice, and replays the recording at the end.

| Session | Time | Peak memory |
|-|-|-|
| Five hours of Minecart | 0.2 s | 0.9 MB |
| An hour of a busy game, with the longest lookahead | 0.9 s | 0.8 MB |

bench/main.stet times single ticks. One runs at most 271 plain frames of the console, after about a fifth as much work in the lanes. A frame lasts 16.7 ms.

| Game | Median | Slowest |
|-|-|-|
| An hour of Minecart | under 0.001 ms | 0.1 ms |
| The busy game | 0.004 ms | 0.7 ms |
| An endless loop, with the longest lookahead | 0.9 ms | 1.7 ms |
| Random jumps through the largest program, with the longest lookahead | up to 8 ms | 13 ms |

Orders don't make a tick slower, but with `pace: 0` every tick may run trials.

The adapter doesn't read a clock, so on a much slower host, shorten `lookahead`.
