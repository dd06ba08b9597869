// The bytes that keys, pastes and broken sequences are made of, or a pause that ends them.
table Piece | sent: Str {
  escape    | "\x1b"
  bracket   | "["
  capital_o | "O"
  title     | "]"
  digit     | "1"
  letter    | "C"
  enter     | "\r"
  accented  | "é"
  arrow     | "\x1b[1;3C"
  paste     | "\x1b[200~"
  end_paste | "\x1b[201~"
  pause     | ""
}

fn events_from(edit parser: tui.InputParser) -> List<tui.Event> {
  var events = List<tui.Event>()
  while parser.next_without_alt() is some(event) { events.push(event) }
  events
}

test "apart from pairs of pretend keys, term_ui gets the keys and pastes sent, without a wait" (
  pieces: List<Piece>,
  read_size: u8,
) {
  var unread = Unread(), direct = tui.InputParser.new(1 << 20), after = tui.InputParser.new(1 << 20)
  var expected = List<tui.Event>(), found = List<tui.Event>()
  for piece in pieces + [Piece.pause] {
    for bytes in piece.sent.bytes.chunks(1 + read_size % 6) {
      direct.push(bytes)
      expected += events_from(edit direct)
      after.push(unread.receive(bytes))
    }

    if piece is :pause {
      direct.flush()
      expected += events_from(edit direct)
      after.push(unread.receive(none))
    }

    found += events_from(edit after)
    expect not after.is_waiting()
  }

  expect found.filter(event => pretend_key_of(event) is none)
    == expected.filter(event => not may_be_unfinished(event))
  pretend_keys = found.filter_map(pretend_key_of)
  expect pretend_keys.chunks(2).all(pair => pair == [PretendKey.alt_down, PretendKey.alt_up])
}
