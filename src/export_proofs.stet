// Lemmas about how the terminal's model reads what the export writes.
part of export

pub proof fn reads_in_turn(start: Terminal, first: [Int], second: [Int]) {
  claim start.after(first + second) == start.after(first).after(second)

  if second.size > 0 { reads_in_turn(start, first, second[..second.size - 1]) }
}

proof fn reads_digits(start: Terminal, role: Role, n: Int) {
  require n >= 0, start.reading == :number(role, 0)
  claim start.after(decimal(n)) == start.now_reading(:number(role, n))

  if n >= 10 { reads_digits(start, role, n / 10) }
}

proof fn reads_number(start: Terminal, before: [u8], role: Role, n: Int, end: u8) {
  spec ready = start.after(before)

  require n >= 0, ready.reading == :number(role, 0)

  claim start.after(before + decimal(n) + [end]) == ready.now_reading(:number(role, n)).receive(end)

  reads_digits(ready, role, n)
  reads_in_turn(start, before, decimal(n))
}

proof fn ascii_is_itself(text: [u8]) {
  require every byte in text { byte < 128 }
  claim utf8_chars(text) == text
}

proof fn prints_ascii(text: [u8], more: [u8]) {
  require is_utf8(text), every byte in more { byte < 128 }
  claim printing(text + more) == printing(text).after(more)

  ascii_is_itself(more)
}

proof fn prints_one_more(text: [u8], character: Char) {
  require is_utf8(text)
  claim printing(text + "{character}") == printing(text).receive(Int(character))

  utf8_push(text, Int(character))
}

// `end` is the ';' or the 'm' that follows a code.
proof fn reads_code(start: Terminal, before: [u8], plane: Plane, color: Color, end: u8) {
  spec ready = start.after(before)
  spec changed = ready.set(plane is :background, color)

  require ready.reading == :number(:code, 0), end == ';' or end == 'm'

  claim start.after(before + plane.code(color) + [end])
    == if end == ';' { changed } else { changed.now_reading(:text) }

  if color is some(index) and index >= 16 {
    is_background = plane is :background
    reads_number(start, before, :code, plane.indexed, ';')
    first = before + decimal(plane.indexed) + [';']
    reads_number(start, first, :five(is_background), 5, ';')
    second = first + decimal(5) + [';']
    reads_number(start, second, :index(is_background), index, end)
    prove before + plane.code(color) == second + decimal(index)
  } else {
    n = if color is some(index) {
      if index < 8 { plane.first_basic + index } else { plane.first_bright + index - 8 }
    } else {
      plane.usual
    }

    prove plane.code(color) == decimal(n)
    reads_number(start, before, :code, n, end)
  }
}

// The four kinds of sequence: a reset, either color alone, and both.
proof fn reads_sequences(start: Terminal, colors: Colors) {
  spec foreground = Plane.foreground.code(colors.foreground)
  spec background = Plane.background.code(colors.background)

  require start.reading is :text

  claim start.after("\x1b[0m") == start.reset().now_reading(:text)
  claim start.after("\x1b[{foreground}m") == start.set(false, colors.foreground).now_reading(:text)
  claim start.after("\x1b[{background}m") == start.set(true, colors.background).now_reading(:text)
  claim start.after("\x1b[{foreground};{background}m")
    == start.set(false, colors.foreground).set(true, colors.background).now_reading(:text)

  opening: [u8] = [0x1b, '[']
  prove start.after(opening) == start.now_reading(:number(:code, 0))
  reads_number(start, opening, :code, 0, 'm')  // This is the code that resets both colors.
  reads_code(start, opening, :foreground, colors.foreground, 'm')
  reads_code(start, opening, :background, colors.background, 'm')
  reads_code(start, opening, :foreground, colors.foreground, ';')
  reads_code(start, opening + foreground + [';'], :background, colors.background, 'm')
}
