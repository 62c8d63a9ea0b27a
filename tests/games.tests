// The sources of the small games that the adapter's tests and the demo's tests play.

import ../console { Pad }

// Adds up the pads in byte 0, so that each of these buttons matters in every frame.
pub fn adding(buttons: Pad = 255) -> Text {
  "pad r0\nmask r0 {buttons}\nload r1 0\nadd r1 r0\nstore r1 0"
}

// Adds a pad to byte 1, but only if no button was down in the frame before.
pub const fresh_press = """
  pad r0
  load r1 0
  store r0 0
  jne r1 0 end
  load r1 1
  add r1 r0
  store r1 1
  end:
  """

// In each sweep of 64 frames, A scores 9 in one frame, and 1 in the frames on either side.
pub const sweep = """
  load r1 200
  add r1 1
  mask r1 63
  store r1 200
  pad r0
  jne r0 16 end
  jlt r1 30 end
  jge r1 33 end
  set r2 1
  jne r1 31 put
  set r2 9
  put:
  store r2 201
  end:
  """

// Start always does something, and A only works in the fourth frame.
pub const window = """
  load r1 200
  add r1 1
  store r1 200
  pad r0
  jne r0 128 no_start
  store r1 202
  no_start:
  jne r0 16 end
  jne r1 4 end
  store r0 201
  end:
  """

// Left and right walk along a corridor, which has a door at 20.
pub const corridor = """
  load r1 200
  pad r0
  jne r0 4 not_left
  jeq r1 0 not_left
  sub r1 1
  not_left:
  jne r0 8 not_right
  jeq r1 60 not_right
  add r1 1
  not_right:
  store r1 200
  jne r1 20 end
  jne r0 1 end
  store r0 201
  end:
  """

// Right starts a stride of eight frames, five times over.
pub const strides = """
  load r1 200
  set r2 r1
  mask r2 7
  jne r2 0 step
  pad r0
  jne r0 8 end
  jeq r1 40 end
  step:
  add r1 1
  store r1 200
  end:
  """

// Right takes a step in any frame.
pub const stepper = """
  pad r0
  mask r0 8
  shr r0 3
  load r1 200
  add r1 r0
  store r1 200
  """

// The four directions work in every other frame.
pub const alternate = """
  load r1 200
  flip r1 1
  store r1 200
  jeq r1 0 end
  pad r0
  mask r0 15
  load r2 201
  add r2 r0
  store r2 201
  end:
  """
