; Caverns: a busy game to time the adapter on. bench/caverns.stet adds its rooms and their scripts.
;
; A frame runs about 1,500 instructions. Between junctions, A jumps, B raises a shield, up lights a
; lamp and down crouches, all of which wear off, and the other buttons do nothing. Every few seconds
; there's a junction, where two to five buttons each lead to another room than waiting does.

; Memory.
define hero_tile 160
define hero_x 161
define hero_y 162
define shield_tile 163
define shield_x 164
define shield_y 165
define bat_sprites 166
define clock 176
define hours 177
define seed 178
define room 179
define distance 180       ; frames to the next junction
define last_pad 181
define jumping 182        ; frames left, as are the next three
define shielded 183
define lit 184
define crouching 185
define danger 186
define walls 187
define score 188
define bats 192           ; four of four bytes: x, y, heading and mood
define variables 208      ; 32, for the scripts

; Registers. r0 to r7 are for scratch work.
define pressed r8
define held r9
define ticks r10
define map r11

tile 1 3334 3333 4332 3233
tile 2 0000 0000 0010 0000
tile 3 0dd0 deed dddd 0dd0
tile 4 0ee0 edde eeee 0ee0
tile 5 0900 9a90 8998 8888
tile 6 0090 09a9 8998 8888
tile 7 0ee0 e7ee eeed 0ed0
tile 8 0000 0b00 bcb0 0b00
tile 9 aaaa a77a a77a aaaa
tile 10 0770 0cc0 cccc c00c
tile 11 0000 0000 0770 cccc
tile 12 0ee0 e00e e00e 0ee0
tile 13 f00f ffff 0ff0 0000

; A room's page has a kind of ground in each cell. These two give its tile, in turn.
page even_looks
bytes 2 2 1 1 3 5 7 8
page odd_looks
bytes 2 2 1 1 4 6 7 8

; How dangerous each tile is.
page hazards
bytes 0 0 0 1 1 3 3 0 0 0

page arc
bytes 0 2 4 6 7 8 9 10 11 11 12 12 12 12 12 11 11 10 9 8 7 6 4 2 1 0

; The buttons that open a way at a junction.
page exits
bytes 3 12 7 13 15 14 31 47

define x_steps 0
define y_steps 4
page compass
bytes 0 1 0 255
bytes 255 0 1 0

; The generated rooms come next.
page before_rooms
define first_room before_rooms+1

; Each frame starts here.
  pad held
  load pressed last_pad
  flip pressed 255
  mask pressed held
  store held last_pad
  load ticks clock
  add ticks 1
  store ticks clock
  jne ticks 0 same_hour
  load r0 hours
  add r0 1
  store r0 hours
same_hour:
  call travel
  load map room
  add map first_room
  call paint
  call controls
  call effects
  call survey
  set r7 0
next_bat:
  call fly
  add r7 4
  jlt r7 16 next_bat
  load r7 room
  call run_script
  set r7 ticks
  call run_script
  load r7 seed
  call run_script
  ret

; Sets r0 to the next random number.
random:
  load r0 seed
  set r1 r0
  shl r1 2
  add r0 r1+1
  load r1 hours
  add r0 r1
  add r0 ticks
  store r0 seed
  ret

travel:
  load r0 distance
  jeq r0 0 junction
  sub r0 1
  store r0 distance
  ret
junction:
  call random
  set r2 r0
  mask r2 127
  add r2 120
  store r2 distance
  shr r0 5
  set r2 exits
  rom r2 r0
  mask r2 held
  load r3 room
  add r3 1
count_exit:
  jeq r2 0 enter_room
  add r3 2
  shr r2 1
  jump count_exit
enter_room:
  mask r3 15
  store r3 room
  load r0 score
  add r0 r3
  store r0 score
  ret

; Redraws half of the map from the room's page, with its water and fire moving.
paint:
  set r3 ticks
  shr r3 3
  mask r3 1
  add r3 even_looks
  set r0 0
  set r4 ticks
  mask r4 1
  jeq r4 0 paint_half
  set r0 80
paint_half:
  set r4 r0+80
paint_cell:
  set r1 map
  rom r1 r0
  set r2 r3
  rom r2 r1
  store r2 r0
  add r0 1
  jlt r0 r4 paint_cell
  ret

controls:
  set r0 pressed
  mask r0 16
  jeq r0 0 no_jump
  set r0 25
  store r0 jumping
  tone 72
no_jump:
  set r0 pressed
  mask r0 32
  jeq r0 0 no_shield
  set r0 18
  store r0 shielded
no_shield:
  jne held 1 no_lamp
  set r0 10
  store r0 lit
no_lamp:
  jne held 2 done
  set r0 14
  store r0 crouching
done:
  ret

effects:
  set r2 ticks
  shr r2 2
  store r2 hero_x
  set r3 28
  load r0 jumping
  jeq r0 0 landed
  sub r0 1
  store r0 jumping
  set r1 arc
  rom r1 r0
  sub r3 r1
landed:
  store r3 hero_y
  set r1 10
  load r0 crouching
  jeq r0 0 standing
  sub r0 1
  store r0 crouching
  set r1 11
standing:
  store r1 hero_tile
  set r1 0
  set r4 0
  set r5 0
  load r0 shielded
  jeq r0 0 draw_shield
  sub r0 1
  store r0 shielded
  set r1 12
  set r4 r2+3
  set r5 r3
draw_shield:
  store r1 shield_tile
  store r4 shield_x
  store r5 shield_y
  load r0 lit
  jeq r0 0 done
  sub r0 1
  store r0 lit
  shr r2 2
  set r1 9
  store r1 r2+96
  store r1 r2+112
  ret

; Counts the walls in the four rows about the hero, and adds up the danger there.
survey:
  set r0 80
  set r3 0
  set r4 0
survey_cell:
  load r1 r0
  jne r1 1 open_ground
  add r4 1
  jump surveyed
open_ground:
  set r2 hazards
  rom r2 r1
  add r3 r2
surveyed:
  add r0 1
  jlt r0 144 survey_cell
  store r3 danger
  store r4 walls
  ret

; Moves the bat at r7, which turns at a wall, or when it feels like it.
fly:
  load r4 r7+bats+2
  load r2 r7+bats
  set r0 compass
  rom r0 r4+x_steps
  add r2 r0
  mask r2 63
  load r3 r7+bats+1
  set r0 compass
  rom r0 r4+y_steps
  add r3 r0
  mask r3 31
  set r5 r3
  shr r5 2
  shl r5 4
  set r0 r2
  shr r0 2
  add r5 r0
  set r6 map
  rom r6 r5
  call random
  jeq r6 2 turn
  jge r0 16 move
turn:
  shr r0 2
  mask r0 3
  store r0 r7+bats+2
  load r0 r7+bats+3
  add r0 1
  store r0 r7+bats+3
move:
  store r2 r7+bats
  store r3 r7+bats+1
  jge r7 8 done
  set r0 r7
  shr r0 2
  set r1 r0
  add r0 r1
  add r0 r1
  set r1 13
  store r1 r0+bat_sprites
  store r2 r0+bat_sprites+1
  store r3 r0+bat_sprites+2
  ret

; Runs the script that r7 picks, out of 64.
run_script:
  mask r7 63
