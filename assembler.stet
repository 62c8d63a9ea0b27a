// Makes a cartridge from the text of a program. README.md describes the language.

pub module

must not panic

import ./console { Cartridge, Instruction, Operand, Operation, Register, zero_register }
import ./screen { Color, Tile }

pub type Problem =
  | unknown_word(Text)
  | expected(Text)
  | defined_twice(Text)
  | page_is_full
  | too_many_pages
  | too_much_code

// The first line is line 1.
pub data Error { line: Int, problem: Problem }

Error is Shown {
  fn text(self) -> Text {
    reason = match @problem {
      :unknown_word(word) => "{word} isn't defined"
      :expected(what) => "expected {what}"
      :defined_twice(name) => "{name} is already defined"
      :page_is_full => "a page holds 256 bytes"
      :too_many_pages => "a cartridge holds 256 pages"
      :too_much_code => "a cartridge holds {console.max_code_size} instructions"
    }

    "line {@line}: {reason}"
  }
}

// A label may come after a jump to it, so jumps are filled in at the end.
type Jump { line: Int, from: Size, label: Text }

type Assembler {
  cartridge: Cartridge = Cartridge { code: [] },
  names: Map<Text, Operand> = Map(),
  labels: Map<Text, Size> = Map(),
  jumps: List<Jump> = [],
  drawn_tiles: Set<u8> = Set(),
  last_page_size: Size = 0,
}
  claim every jump in @jumps { jump.from < @cartridge.code.size }
  claim every _, address in @labels { address <= @cartridge.code.size }

pub fn assemble(source: Str) -> Cartridge fails Error {
  claim never panics
  claim terminates

  var assembler = Assembler {}
  for register in 0..console.register_count {
    assembler.names["r{register}"] = Operand { register: u8(register) }
  }

  for index, text in source.lines() {
    line = index + 1
    assembler.read_line(line, words_of(text)) catch problem { fail Error { line, problem } }
  }

  for jump in assembler.jumps {
    target = assembler.labels.get(jump.label)
      else fail Error { line: jump.line, problem: :unknown_word(jump.label) }
    assembler.cartridge.code[jump.from].target = u16(target)
  }

  assembler.cartridge
}

const word_ends = ascii_set_where(byte => byte.is_space() or byte == ';')

// A line's words, up to its comment.
fn words_of(line: Str) -> List<Str> {
  var words = List<Str>(), rest = line.trim_start()
  while rest.get(0) is some(first) and first != ';' {
    // The character in ' ' or ';' doesn't end its word.
    from = if rest.bytes is ['\'', _, '\'', ..] { 2 } else { 1 }
    size = if rest.bytes[from..].find_in(word_ends) is some(at) { from + at } else { rest.size }
    words.push(rest[..size])
    rest = rest[size..].trim_start()
  }

  words
}

fn Assembler.read_line(edit self, line: Int, words: [Str]) fails Problem {
  first = words.first() else return
  rest = words[1..]
  if first.strip_suffix(":") is some(label) {
    if not rest.is_empty() { fail :expected("nothing after a label") }
    if @labels.has(label) { fail :defined_twice(label) }
    @labels[label] = @cartridge.code.size
    return
  }

  match first {
    "define" => {
      [name, value] = rest else fail :expected("define NAME VALUE")
      @define(name, @operand(value))
    }
    "page" => {
      [name] = rest else fail :expected("page NAME")
      number = u8.of(@cartridge.pages.size) else fail :too_many_pages
      @define(name, Operand { offset: number })
      @cartridge.pages.push([0; 256])
      @last_page_size = 0
    }
    "bytes" => for word in rest { @add_bytes(word) }
    "tile" => @add_tile(rest)
    else => @add_instruction(line, Operation.from_name(first) else fail :unknown_word(first), rest)
  }
}

fn Assembler.define(edit self, name: Str, value: Operand) fails Problem {
  // Any other name could be mistaken for a number or a sum.
  is_name = name.get(0) is some(first) and first.is_letter() and not name.has('+')
  if not is_name {
    fail :expected("a name that starts with a letter and has no +")
  }

  if @names.has(name) { fail :defined_twice(name) }
  @names[name] = value
}

fn Assembler.add_bytes(edit self, word: Str) fails Problem {
  if word.strip_prefix("\"") is some(opened) {
    (text, after) = opened.cut('"')
    if after is none { fail :expected("a string with no spaces or semicolons") }
    if after != "" {
      fail :expected(`a string with no double quote (") inside it`)
    }

    for byte in text.bytes { @add_byte(byte) }
  } else {
    @add_byte(@number(word))
  }
}

fn Assembler.add_byte(edit self, byte: u8) fails Problem {
  edit page = @cartridge.pages.last() else fail :expected("a page before any bytes")
  if @last_page_size >= page.size { fail :page_is_full }
  page[@last_page_size] = byte
  @last_page_size += 1
}

fn Assembler.add_tile(edit self, words: [Str]) fails Problem {
  usage = Problem.expected("tile NUMBER, and four rows of four hex digits")
  if words.size != 5 or words[1..].any(row => row.size != 4) { fail usage }
  number = @number(words[0])
  if @drawn_tiles.has(number) { fail :defined_twice("tile {words[0]}") }
  @drawn_tiles.add(number)
  for at, digit in words[1..].join("").bytes {
    @cartridge.tiles[number][at] = Color(digit.to_digit(16) else fail usage)
  }
}

// Which of a register, a value and a label follow an operation's name, in that order.
table arguments(operation: Operation) -> (Bool, Bool, Bool) {
  :ret                         => (false, false, false)
  :jump or :call               => (false, false, true)
  :tone                        => (false, true, false)
  :pad                         => (true, false, false)
  :jeq or :jne or :jlt or :jge => (true, true, true)
  else                         => (true, true, false)
}

fn Assembler.add_instruction(edit self, line: Int, operation: Operation, words: [Str])
    fails Problem {
  (has_register, has_value, has_label) = arguments(operation)
  if words.size != Int(has_register) + Int(has_value) + Int(has_label) {
    var usage: Text = operation.name
    if has_register { usage.add(" REGISTER") }
    if has_value { usage.add(" VALUE") }
    if has_label { usage.add(" LABEL") }
    fail :expected(usage)
  }

  var instruction = Instruction { operation }
  if has_register { instruction.register = @register(words[0]) }
  if has_value { instruction.operand = @operand(words[Int(has_register)]) }
  if @cartridge.code.size == console.max_code_size { fail :too_much_code }
  if has_label {
    @jumps.push(Jump { line, from: @cartridge.code.size, label: words[words.size - 1] })
  }

  @cartridge.code.push(instruction)
}

fn Assembler.register(self, word: Str) -> Register fails Problem {
  operand = @operand(word)
  if operand.register == zero_register or operand.offset != 0 { fail :expected("a register") }
  operand.register
}

fn Assembler.number(self, word: Str) -> u8 fails Problem {
  operand = @operand(word)
  if operand.register != zero_register { fail :expected("a number") }
  operand.offset
}

// Reads a character such as '#', or a sum such as r1+map+2.
fn Assembler.operand(self, word: Str) -> Operand fails Problem {
  if word.bytes is ['\'', character, '\''] { return Operand { offset: character } }

  var sum = Operand {}
  for part in word.split('+') {
    term = @term(part)
    if term.register != zero_register {
      if sum.register != zero_register { fail :expected("at most one register in a sum") }
      sum.register = term.register
    }

    sum.offset = sum.offset.checked_add(term.offset) else fail :expected("a sum of at most 255")
  }

  sum
}

fn Assembler.term(self, word: Str) -> Operand fails Problem {
  if word.get(0) is some(first) and first.is_letter() {
    return @names.get(word) else fail :unknown_word(word)
  }

  if word.to_int() is some(number) and u8.of(number) is some(offset) { return Operand { offset } }
  fail :expected("a name, or a number from 0 to 255")
}
