import ./helpers { Length, noon, parts_of }

test "a link reads back, but not if it's cut short" (
  name: Text,
  parts: List<(State, Length, Bool)>,
  lost: u8,
) {
  var history = Timeline.starting(noon)
  for (state, length, is_rough) in parts {
    history.extend(history.to + length, state, is_rough: is_rough)
  }

  code = encode(Sent { name, history })
  expect decode(code) == Sent { name, history }
  expect decode(code.first_bytes(code.size - 1 - lost % code.size)) is none
}

test "a link that's already been sent reads as it always has" {
  code = "diary.416465.30064320.g60b5e120n45u700G1B2E3N4.30065260"
  sent = decode(code) else panic("it should be read")
  expect sent.name == "Ade" and sent.history.from == 30_064_320
  expect parts_of(sent.history) == [
    (:grid, 60), (:both, 5), (:generator, 120), (:no_power, 45), (:unknown, 700),
    (:grid, 1), (:both, 2), (:generator, 3), (:no_power, 4),
  ]
  expect sent.history.stretches.filter(it => it.is_rough) == sent.history.stretches[5..]
  expect encode(sent) == code
}

test "a link that's been mangled is refused" {
  expect decode("diary.41.10.g5N7.22")?.name == "A"
  for stretches in [
    "g5N8", "g5x7", "g5N", "5N7", "g19N-7", "g5é7", "g99999999999999999999", "g9223372036854775807",
  ] {
    expect decode("diary.41.10.{stretches}.22") is none
  }

  expect decode("diary.ff.10.g5N7.22") is none and decode("diary.41.-2.g5N7.10") is none
}
