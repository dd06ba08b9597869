// The characters of the IBM PC, in which old BBS art is written.

// These are bytes 128 to 255. The rest are ASCII.
const upper_half: List<Char> = [
  "ÇüéâäàåçêëèïîìÄÅÉæÆôöòûùÿÖÜ¢£¥₧ƒ",
  "áíóúñÑªº¿⌐¬½¼¡«»░▒▓│┤╡╢╖╕╣║╗╝╜╛┐",
  "└┴┬├─┼╞╟╚╔╩╦╠═╬╧╨╤╥╙╘╒╓╫╪┘┌█▄▌▐▀",
  "αßΓπΣσµτΦΘΩδ∞φε∩≡±≥≤⌠⌡÷≈°∙·√ⁿ²■\u{a0}",
].join("").char_list()

pub fn character(byte: u8) -> Char {
  if byte < 128 { Char(byte) } else { upper_half[byte - 128] }
}

test "the upper half runs from Ç to a space that doesn't break" {
  expect upper_half.size == 128
  expect [0x80, 0x9b, 0xb0, 0xdb, 0xe1, 0xff].map(byte => character(u8(byte)))
    == "Ç¢░█ß\u{a0}".char_list()
}
