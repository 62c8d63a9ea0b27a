import ./helpers { wild_cartridge }

fn op(operation: Operation, register: Register = 0, value: u8 = 0, target: u16 = 0) -> Instruction {
  Instruction { operation, register, operand: Operand { offset: value }, target }
}

fn first_frame(code: Code, pages: List<[u8; 256]> = []) -> (Machine, Output) {
  var machine = Machine {}
  output = machine.run_frame(Cartridge { code, pages }, 0)
  (machine, output)
}

fn computed(operation: Operation, left: u8, right: u8) -> u8 {
  first_frame([op(:set, 3, left), op(operation, 3, right), op(:store, 3, 9)]).0.memory[9]
}

test computed {
  :set, 1, 7         => 7
  :add, 200, 100     => 44
  :sub, 1, 2         => 255
  :mask, 0x0c, 0x0a  => 0x08
  :merge, 0x0c, 0x0a => 0x0e
  :flip, 0x0c, 0x0a  => 0x06
  :shl, 0x81, 1      => 0x02
  :shl, 1, 7         => 0x80
  :shl, 1, 8         => 0
  :shr, 0x81, 7      => 1
  :shr, 0xff, 8      => 0
}

fn is_taken(operation: Operation, left: u8, right: u8) -> Bool {
  code = [op(:set, 0, left), op(operation, 0, right, 3), op(:tone, 0, 60)].list()
  first_frame(code).1.note is none
}

test "a jump compares bytes without a sign" {
  left = each(u8(0), 1, 128, 255)
  right = each(u8(0), 1, 128, 255)
  expect is_taken(:jump, left, right)
  expect is_taken(:jeq, left, right) == (left == right)
  expect is_taken(:jne, left, right) == (left != right)
  expect is_taken(:jlt, left, right) == (left < right)
  expect is_taken(:jge, left, right) == (left >= right)
}

test "an operand adds a register to a number, and wraps" {
  store = Instruction {
    operation: :store,
    register: 15,
    operand: Operand { register: 15, offset: 60 },
  }

  expect first_frame([op(:set, 15, 200), store]).0.memory[4] == 200
}

test "memory lasts from frame to frame, and registers don't" {
  code = [op(:load, 0, 1), op(:add, 0, 1), op(:store, 0, 1), op(:add, 1, 1), op(:store, 1, 2)]
  expect replay(Cartridge { code: code.list() }, [0, 0, 0]).memory[..3] == [0, 3, 1]
}

test "a replay gives each frame its own pad" {
  log_pad = Instruction { operation: :store, register: 1, operand: Operand { register: 0 } }
  code = [op(:load), op(:add, 0, 1), op(:store), op(:pad, 1), log_pad]
  expect replay(Cartridge { code: code.list() }, [128, 0, 5]).memory[..4] == [3, 128, 0, 5]
}

test "a frame sounds its last tone, and 0 is silence" {
  expect first_frame([op(:tone, 0, 60), op(:tone, 0, 64)]).1 == Output { note: 64 }
  expect first_frame([op(:tone, 0, 60), op(:tone, 0, 0)]).1 == Output {}
}

test "rom reads from the page that its register names" {
  pages = [[u8(1); 256], [u8(2); 256]].list()
  expect first_frame([op(:set, 0, 1), op(:rom, 0, 255), op(:store)], pages).0.memory[0] == 2
  expect first_frame([op(:set, 0, 2), op(:rom)], pages).1.fault == :no_such_page
}

test "ret goes back to the caller, and then ends the frame" {
  code = [op(:call, target: 3), op(:store), op(:ret), op(:add, 0, 7), op(:ret)].list()
  (machine, output) = first_frame(code)
  expect machine.memory[0] == 7 and output == Output {}
}

test "the seventeenth nested call is a fault" {
  (machine, output) = first_frame([op(:store), op(:add, 0, 1), op(:call)])
  expect machine.memory[0] == 16 and output.fault == :calls_too_deep
}

test "a frame may run 2048 instructions and no more" {
  expect first_frame(List.filled(2048, op(:add))).1.fault is none
  expect first_frame(List.filled(2049, op(:add))).1.fault == :out_of_time
  expect first_frame([op(:jump)]).1.fault == :out_of_time
}

test "a program draws by storing a tile's number" {
  var cartridge = Cartridge { code: [op(:set, 0, 7), op(:store, 0, 1)] }
  cartridge.tiles[7] = [12; 16]
  picture = replay(cartridge, [0]).picture(cartridge)
  expect picture.at(3, 0) == 0 and picture.at(4, 0) == 12
}

test "a replay of any length is what the frames give one by one" (seed: u64, recording: List<Pad>) {
  cartridge = wild_cartridge(seed)
  expect replay(cartridge, recording) == plain_replay(cartridge, recording)
}
