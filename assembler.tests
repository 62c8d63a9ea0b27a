import ./console { Machine }

const every_feature = """
  define total 200   ; A comment.
  define sum r1
  tile '#' 0123 4567 89ab cdef
  page unused
  page numbers
  bytes 3 "AB"
  bytes '+'

  again:
    set r2 numbers
    rom r2 r0
    call gather
    add r0 1
    jlt r0 4 again
    store sum r0+total+1
    pad r3
    tone r3+60
    ret
  gather:
    add sum r2
    ret
  """

test "a program that uses each feature runs" {
  cartridge = assemble(every_feature)
  var machine = Machine {}
  expect machine.run_frame(cartridge, 2) == console.Output { note: 62 }
  expect machine.memory[205] == 3 + 65 + 66 + 43
  expect cartridge.tiles[35] == [0, 1, 2, 3, 4, 5, 6, 7, 8, 9, 10, 11, 12, 13, 14, 15]
}

fn complaint(source: Str) -> Text {
  _ = assemble(source) catch e { return "{e}" }
  "none"
}

test complaint {
  ""                           => "none"
  "\r\nhop r0"                 => "line 2: hop isn't defined"
  "ret\njump away\nret"        => "line 2: away isn't defined"
  "set r16 1"                  => "line 1: r16 isn't defined"
  "set r0 256"                 => "line 1: expected a name, or a number from 0 to 255"
  "set r0 -1"                  => "line 1: expected a name, or a number from 0 to 255"
  "set r0 1+"                  => "line 1: expected a name, or a number from 0 to 255"
  "set r0 200+56"              => "line 1: expected a sum of at most 255"
  "set r0 r1+r2"               => "line 1: expected at most one register in a sum"
  "set 1 1"                    => "line 1: expected a register"
  "set r0+1 1"                 => "line 1: expected a register"
  "jeq r0 1"                   => "line 1: expected jeq REGISTER VALUE LABEL"
  "ret 1"                      => "line 1: expected ret"
  "a: ret"                     => "line 1: expected nothing after a label"
  "a:\na:"                     => "line 2: a is already defined"
  "define r0 1"                => "line 1: r0 is already defined"
  "define a"                   => "line 1: expected define NAME VALUE"
  "define 1 2"                 => "line 1: expected a name that starts with a letter and has no +"
  "page"                       => "line 1: expected page NAME"
  "bytes 1"                    => "line 1: expected a page before any bytes"
  "page a\nbytes r0"           => "line 2: expected a number"
  "page a\nbytes \"a b\""      => "line 2: expected a string with no spaces or semicolons"
  "tile 1 0000 0000 0000"      => "line 1: expected tile NUMBER, and four rows of four hex digits"
  "tile 1 0000 0000 0000 000g" => "line 1: expected tile NUMBER, and four rows of four hex digits"
}

test "a string can't hold a double quote" {
  word = each(`"ab","cd"`, `"ab""cd"`, `"a"b"`)
  expect complaint("page p\nbytes {word}")
    == `line 2: expected a string with no double quote (") inside it`
}

test "a double quote can be a character between strings" {
  cartridge = assemble("page p\n" + `bytes "ab" '"' "" "cd"`)
  expect cartridge.pages[0][..6] == [97, 98, 34, 99, 100, 0]
}

test "a space or a semicolon can be a character" {
  cartridge = assemble("set r0 ' '\nset r1 ';'")
  expect cartridge.code.map(instruction => instruction.operand.offset) == [32, 59]
}

test "each character means its number wherever a value can go, whatever follows it" {
  byte = u8(each(0..128))
  if byte == '\n' { return }

  for ending in ["", " ", ";", "\t; it's ';' or ' '", "\r"] {
    source = [
      "define name @",
      "tile @ 0123 4567 89ab cdef",
      "page p",
      "bytes @ @ \"a\" @",
      "top:",
      "set r0 name",
      "tone @",
      "jeq r0 @ top",
      "store r0 @",
      "",
    ].join("{ending}\n")

    expect assemble(source.replace("@", "'{Char(byte)}'"))
      == assemble(source.replace("@", "{byte}"))
  }
}

// What the rest of a `bytes` line means, or none if it's malformed. Unlike the assembler, this
// doesn't cut the line into words, and reads each item from left to right until it closes.
fn bytes_meant(line: [u8]) -> List<u8>? {
  if line is [] | [';', ..] { return List<u8>() }
  if line is [' ', ..] { return bytes_meant(line[1..]) }

  (item, size) = match line {
    ['\'', character, '\'', ..] => ([character].list(), 3)
    ['"', ..] => {
      text = line[1..1 + try line[1..].find('"')]
      if text.has(' ') or text.has(';') { return none }
      (copy text, text.size + 2)
    }
    else => {
      digits = line[..line.find_where(byte => not byte.is_digit()) else line.size]
      ([try u8.of(try digits.to_int())].list(), digits.size)
    }
  }

  if line.get(size) is some(next) and next != ' ' and next != ';' { return none }
  item + try bytes_meant(line[size..])
}

test "each short `bytes` line gives just the bytes that it spells out, or is refused" {
  var lines: List<Text> = [""]
  for _ in 0..each(0..=6) {
    lines = lines.flat_map(line => `"',; 1`.char_list().map(next => "{line}{next}"))
  }

  for line in lines {
    // The last byte shows where the line's own have ended.
    source = "page p\nbytes {line}\nbytes 255"
    if bytes_meant(line) is some(meant) {
      expect assemble(source).pages[0][..=meant.size] == meant + [255]
    } else {
      expect assemble(source) fails Error { line: 2, .. }
    }
  }
}

test "a tile is drawn only once" {
  expect complaint("tile 1 0000 0000 0000 0000\n".repeat(2)) == "line 2: tile 1 is already defined"
}

test "a cartridge holds 256 pages of 256 bytes" {
  full = List.filled_by(256, number => "page p{number}\nbytes {"7 ".repeat(256)}\n").join("")
  expect assemble(full).pages == List.filled(256, [u8(7); 256])
  expect complaint("{full}bytes 1") == "line 513: a page holds 256 bytes"
  expect complaint("{full}page more") == "line 513: a cartridge holds 256 pages"
}

test "a cartridge holds 65535 instructions, and a jump reaches its end" {
  full = "jump end\n{"ret\n".repeat(65534)}end:\n"
  expect assemble(full).code[0].target == 65535
  expect complaint("{full}ret") == "line 65537: a cartridge holds 65535 instructions"
}

// Whatever the text, the answer is a cartridge that runs, or the number of one of its lines.
fn check_any_text(source: Str) {
  cartridge = assemble(source) catch e {
    expect 1 <= e.line <= source.lines().size and "{e}".starts_with("line {e.line}: ")
    return
  }

  expect cartridge.code.all(instruction => instruction.target <= cartridge.code.size)
  _ = Machine {}.after_frame(cartridge, 0)
}

test "any text is assembled or refused" (source: Text) { check_any_text(source) }

const pieces: List<Text> = [
  "define", "page", "bytes", "tile", "set", "store", "rom", "pad", "tone", "jump", "jlt", "call",
  "ret", "a", "a:", ":", "r0", "r15", "r16", "r0+a", "+", "0", "255", "256", "-1", "0000", "é00",
  "'", "'+'", "' '", "';'", "'é'", "\"", "\"é\"", ";", "\r", "\n", "\n", "\n",
  "99999999999999999999",
]

test "any mix of the language's own words is assembled or refused" (picks: List<(u8, Bool)>) {
  var source = ""
  for (pick, is_spaced) in picks {
    source.add(pieces[pick % pieces.size])
    if is_spaced { source.add(" ") }
  }

  check_any_text(source)
}

test "a real program with any one word replaced is assembled or refused" {
  words = every_feature.split(' ').list()
  piece = pieces[each(0..pieces.size)]
  for at in 0..words.size {
    check_any_text("{words[..at].join(" ")} {piece} {words[at + 1..].join(" ")}")
  }
}

fn written(instruction: Instruction, code_size: Int) -> Text {
  (operand, name) = (instruction.operand, instruction.operation.name)
  register = "r{instruction.register}"
  base = if operand.register == zero_register { "" } else { "r{operand.register}+" }
  value = "{base}{operand.offset}"
  label = "at{instruction.target % (code_size + 1)}"
  match instruction.operation {
    :ret => "ret"
    :jump | :call => "{name} {label}"
    :tone => "tone {value}"
    :pad => "pad {register}"
    :jeq | :jne | :jlt | :jge => "{name} {register} {value} {label}"
    else => "{name} {register} {value}"
  }
}

test "any instructions that are written out are read back" (code: List<Instruction>) {
  lines = code.map(instruction => written(instruction, code.size))
  source = List.filled_by(code.size, at => "at{at}:\n{lines[at]}\n").join("")
  read_back = assemble("{source}at{code.size}:").code
  expect read_back.map(instruction => written(instruction, code.size)) == lines
}
