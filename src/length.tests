test "millimeters are read to a tenth" {
  expect Unit.millimeters.parse("1200") == 12_000 and Unit.millimeters.parse(" 87.5 ") == 875
}

test "inches are read as people write them" {
  expect Unit.inches.parse(each("30 1/2", "30-1/2", "30.5", `2'6 1/2`, `2' 6 1/2"`, "2'-6.5"))
    == 488
  expect Unit.inches.parse("3/8") == 6 and Unit.inches.parse("2'") == 384
}

test "what can't be read exactly is refused" {
  expect Unit.millimeters.parse(each("", "1.200", "1.25", "1.", "-5", "1 200", "1/2", "5'")) is none
  expect Unit.inches.parse(each("", "1/3", "1/32", "143/8", "1/0", "1.1", "1 2", "'", "-1/2"))
    is none
  expect each(Unit.all).parse(each("4294967295", "99999999999999999999999")) is none
}

test "lengths are written in their lowest terms" {
  expect Unit.inches.format(230) == "14 3/8" and Unit.inches.format(-8) == "-1/2"
  expect Unit.millimeters.format(875) == "87.5" and Unit.millimeters.with_symbol(120) == "12 mm"
}

test "what's written reads back" (unit: Unit, length: Length) {
  expect unit.parse(unit.format(length)) == length
}

test "nothing that's typed causes a panic" (unit: Unit, typed: Text) { _ = unit.parse(typed) }

test "feet, inches and sixteenths add up as on a tape" (feet: u8, inches: u8) {
  part = each(0..16)
  decimals = (part * 625).zero_pad(4)
  typed =
    each("{feet}' {inches} {part}/16", "{feet}'-{inches}-{part}/16\"", "{feet}'{inches}.{decimals}")
  expect Unit.inches.parse(typed) == (u32(feet) * 12 + inches) * 16 + u32(part)
}

test "a length that's finer than a sixteenth isn't rounded" {
  expect Unit.inches.parse(each("1.03125", "1.06251", "1.063", "1 3/32", "1' 1/64")) is none
}

test "the longest length is read, and one tick more is refused" {
  expect Unit.millimeters.parse("429496729.5") == 4_294_967_295
  expect Unit.millimeters.parse("429496729.6") is none
  expect Unit.inches.parse("268435455 15/16") == 4_294_967_295
  expect Unit.inches.parse("268435456") is none
}
