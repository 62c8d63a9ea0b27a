; Minecart: gather every gem in the mine before the lamp's oil runs out.
;
; It's an ordinary game, which knows nothing of the adapter. It reads the pad in every frame, and the
; cart never waits. At a fork the cart takes the direction that's held. Otherwise it goes straight
; on, or else to its right, or else to its left. It only turns back at a dead end. A is the whistle.

; Memory. The map comes first, and its top row is the oil gauge.
define map_size 160
define cart_tile 160
define cart_x 161
define cart_y 162
define steam_tile 163
define steam_x 164
define steam_y 165
define mode 176
define level 177
define timer 178
define cell 179
define heading 180        ; 0 to 3, clockwise from up
define oil 181
define gems 182
define whistle 183        ; frames left
define chime 184          ; frames left
define last_pad 185

; Modes.
define loading 0
define riding 1
define cleared 2
define dark 3
define won 4

define button_a 16
define can_of_oil 24
define full_lamp 64

; Registers. r0 to r3 are for scratch work.
define held r8
define pressed r9
define ticks r10
define here r11
define way r12

; Tiles.
tile 1   0000 a000 9000 0000
tile 2   0000 aa00 9900 0000
tile 3   0000 aaa0 9990 0000
tile 4   0000 aaaa 9999 0000
tile '#' 3334 3333 4332 3233
tile '.' 0000 0000 0010 0000
tile '*' 0ee0 e7ee eeed 0ed0
tile 'o' 0660 0aa0 a99a 0990
tile 'C' 0cc0 8888 8888 6006
tile 'S' 0660 6776 0660 0060
tile 'Y' aaaa aaaa aaaa aaaa
tile '+' 0e00 e7e0 0e00 0000

; Each row of the compass has a byte for each heading, apart from the turns: straight, right, left.
define cell_steps 0
define x_steps 4
define y_steps 8
define buttons 12
define turns 16
page compass
bytes 240 1 16 255
bytes 0 1 0 255
bytes 255 0 1 0
bytes 1 8 2 4
bytes 0 1 3

; A level's page is its map, and then the cart's cell, its heading and its oil.
page first_level
bytes "................"
bytes "################"
bytes "#..........*...#"
bytes "#.#####*######.#"
bytes "#.#####.######.#"
bytes "#..............#"
bytes "#.#####.######.#"
bytes "#.#####.######.#"
bytes "#...*..........#"
bytes "################"
bytes 82 1 44

page second_level
bytes "................"
bytes "################"
bytes "#..*....#...*..#"
bytes "#.##.##.#.####.#"
bytes "#....##...#....#"
bytes "####.####.#.##.#"
bytes "#*...#.o....##*#"
bytes "#.##.#.####.##.#"
bytes "#........*.....#"
bytes "################"
bytes 130 3 36

page third_level
bytes "................"
bytes "################"
bytes "#.*..#...o...#*#"
bytes "#.##.#.##.##.#.#"
bytes "#......#*......#"
bytes "#.####.#.###.#.#"
bytes "#o#*.....#.*.#.#"
bytes "#.#.##.###.###.#"
bytes "#..........*...#"
bytes "################"
bytes 133 1 20

page trophy
bytes "................"
bytes "..+..........+.."
bytes "....YYYYYYYY...."
bytes "..YYYYYYYYYYYY.."
bytes "..Y.YYYYYYYY.Y.."
bytes "...YYYYYYYYYY..."
bytes "......YYYY......"
bytes ".......YY......."
bytes ".....YYYYYY....."
bytes "################"

; Each frame starts here.
  pad held
  load pressed last_pad
  flip pressed 255
  mask pressed held
  store held last_pad
  load ticks timer
  load here cell
  load way heading
  call play
  store ticks timer
  store here cell
  store way heading
  jump effects

play:
  load r0 mode
  jeq r0 loading load_level
  jeq r0 riding ride
  jeq r0 won await_replay
  jump wipe

load_level:
  load r3 level
  add r3 first_level
  set r0 0
  set r2 0
copy_cell:
  set r1 r3
  rom r1 r0
  store r1 r0
  jne r1 '*' counted
  add r2 1
counted:
  add r0 1
  jlt r0 map_size copy_cell
  store r2 gems
  set here r3
  rom here map_size
  set way r3
  rom way map_size+1
  rom r3 map_size+2
  store r3 oil
  set ticks 0
  set r0 won
  jeq r2 0 enter_mode     ; The page after the last level has no gems.
  call draw_gauge
  call draw_cart
  set r0 riding
enter_mode:
  store r0 mode
  ret

; The cart takes eight frames to go from one cell to the next.
ride:
  jne ticks 0 roll
  call collect
  load r1 gems
  set r0 cleared
  jeq r1 0 enter_mode
  load r1 oil
  set r0 dark
  jeq r1 0 enter_mode
  sub r1 1
  store r1 oil
  call draw_gauge
  call steer
roll:
  add ticks 1
  jlt ticks 8 draw_cart
  set ticks 0
  set r0 compass
  rom r0 way+cell_steps
  add here r0
  jump draw_cart

collect:
  load r0 here
  jeq r0 '*' collect_gem
  jne r0 'o' done
  load r0 oil
  add r0 can_of_oil
  jlt r0 full_lamp refill
  set r0 full_lamp
refill:
  store r0 oil
  jump collected
collect_gem:
  load r0 gems
  sub r0 1
  store r0 gems
collected:
  set r0 '.'
  store r0 here
  set r0 6
  store r0 chime
done:
  ret

; Takes an open way that's held, or else the first open way, or else goes back.
steer:
  set r3 held
  call find_way
  jlt r0 4 turn
  set r3 255
  call find_way
  jlt r0 4 turn
  set r0 way+2
  mask r0 3
turn:
  set way r0
  ret

; Sets r0 to the first open heading whose button is in r3, or to 4 if there's none.
find_way:
  set r2 0
try_turn:
  set r0 compass
  rom r0 r2+turns
  add r0 way
  mask r0 3
  set r1 compass
  rom r1 r0+buttons
  mask r1 r3
  jeq r1 0 next_turn
  set r1 compass
  rom r1 r0+cell_steps
  add r1 here
  load r1 r1
  jne r1 '#' done
next_turn:
  add r2 1
  jlt r2 3 try_turn
  set r0 4
  ret

draw_cart:
  set r0 'C'
  store r0 cart_tile
  set r0 here
  mask r0 15
  shl r0 2
  set r1 here
  shr r1 4
  shl r1 2
  set r2 ticks
  shr r2 1
nudge:
  jeq r2 0 place_cart
  set r3 compass
  rom r3 way+x_steps
  add r0 r3
  set r3 compass
  rom r3 way+y_steps
  add r1 r3
  sub r2 1
  jump nudge
place_cart:
  store r0 cart_x
  store r1 cart_y
  ret

; Tiles 0 to 4 show that many pixels of oil.
draw_gauge:
  load r1 oil
  set r0 0
draw_notch:
  set r2 4
  jge r1 4 put_notch
  set r2 r1
put_notch:
  store r2 r0
  sub r1 r2
  add r0 1
  jlt r0 16 draw_notch
  ret

; Covers the map, with gems to a rising scale or with darkness to a falling one, and then goes on.
wipe:
  set r2 ticks
  shr r2 3
  jeq r0 dark wipe_dark
  set r1 '*'
  shl r2 1
  tone r2+60
  jump cover
wipe_dark:
  set r1 0
  set r3 52
  sub r3 r2
  tone r3
cover:
  set r2 ticks
  add r2 ticks
  store r1 r2
  store r1 r2+1
  add ticks 1
  jlt ticks 80 done
  load r1 level
  jeq r0 dark start_level
  add r1 1
start_level:
  store r1 level
  set r0 0
  store r0 cart_tile
  set r0 loading
  jump enter_mode

await_replay:
  mask pressed button_a
  jeq pressed 0 done
  set pressed 0
  set r1 0
  jump start_level

; The chime and the whistle are only for show, and leave nothing behind.
effects:
  load r0 chime
  jeq r0 0 blow
  tone 88
  sub r0 1
  store r0 chime
blow:
  load r0 whistle
  mask pressed button_a
  jeq pressed 0 puff
  set r0 10
puff:
  set r1 0
  set r2 0
  set r3 0
  jeq r0 0 draw_steam
  tone 81
  sub r0 1
  set r1 'S'
  load r2 cart_x
  load r3 cart_y
  sub r3 4
draw_steam:
  store r0 whistle
  store r1 steam_tile
  store r2 steam_x
  store r3 steam_y
  ret
