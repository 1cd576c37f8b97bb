part of link

spec fn has_fields_of(code: [u8], sent: Sent) -> Bool {
  history = sent.history
  code.starts_with("diary.")
    and code[6..].parts('.') == [
      codec.hex_of(sent.name),
      decimal(history.from),
      history.stretches.flat_map(spelled),
      decimal(history.to),
    ]
    and codec.hex_decoded(codec.hex_of(sent.name)) == some(sent.name.bytes)
    and parsed_int(decimal(history.from)) == some(Int(history.from))
}

proof fn link_has_its_fields(sent: Sent) {
  claim has_fields_of(link_to(sent), sent)

  spec name = codec.hex_of(sent.name)
  spec from = decimal(sent.history.from)
  spec stretches = sent.history.stretches.flat_map(spelled)
  spec to = decimal(sent.history.to)
  codec.hex_digits_match_bytes(sent.name)
  number_reads_back(sent.history.from, 0)
  stretches_have_no_dot(sent.history.stretches)

  // No field has a dot in it, so the link splits at just these three.
  parts_join(name, '.', from)
  parts_join(name + ['.'] + from, '.', stretches)  // This is the second dot.
  parts_join(name + ['.'] + from + ['.'] + stretches, '.', to)
}

proof fn stretches_have_no_dot(stretches: [Stretch]) {
  claim not stretches.flat_map(spelled).has('.')

  if stretches.last() is some(last) { stretches_have_no_dot(stretches[..stretches.size - 1]) }
}

// Whether a reader at `at` finds this stretch's letter, and then just its length's digits.
spec fn is_spelled_at(code: [u8], at: Int, stretch: Stretch) -> Bool {
  end = at + spelled(stretch).size
  0 <= at
    and end <= code.size
    and code[at] == initial(stretch)
    and code.skip(at + 1, digits) == end
    and is_utf8(code[at + 1..end])
    and parsed_int(code[at + 1..end]) == some(stretch.to - stretch.from)
}

proof fn stretch_is_spelled_in_place(history: Timeline, index: Int) {
  require 0 <= index < history.stretches.size

  spec code = history.stretches.flat_map(spelled)
  spec at = history.stretches[..index].flat_map(spelled).size
  spec stretch = history.stretches[index]
  claim is_spelled_at(code, at, stretch)
  claim stretch.from == history.from + minutes_of(history.stretches[..index]).size

  spec length = stretch.to - stretch.from
  spec rest = history.stretches[index + 1..].flat_map(spelled)
  stretch_is_in_place(history, index)
  prove code == history.stretches[..index].flat_map(spelled) + spelled(stretch) + rest
  prove rest.size == 0 or rest[0] == initial(history.stretches[index + 1])
  number_reads_back_at(code, at + 1, length)
  number_reads_back(length, 0)
  int_reads_back(length, 0)
  prove code[at + 1..at + spelled(stretch).size] == decimal(length)
  utf8_ascii(decimal(length))
}
