import ./channels

// Reads the decoder of a channel that has these further columns and cells.
fn decoder_of(columns: Str, cells: Str, kind: Str = "number") -> Decoder {
  channels.parse("channel,kind,tolerance,{columns}\na,{kind},0,{cells}\n")[0].decoder
    else panic("the channel isn't decoded")
}

fn number(text: Str) -> Number { numbers.parse(text) else panic("not a number") }

test "a value is rounded once, with halves away from zero" {
  (count, scale, bias, value) = each(
    ("556", "4", "-1000", "1224"),
    ("4", "0.087890625", "", "0.351563"),
    ("-4", "0.087890625", "", "-0.351563"),
    ("4", "0.087890625", "-1", "-0.648438"),
    ("4", "-0.087890625", "1", "0.648438"),
    ("304.8", "3.280839895013", "", "1000"),
    ("0.00000049", "1e6", "", "0.49"),
    ("0.00000049999999999999999999999999999999999999999999", "", "0", "0"),
    ("2e24", "1e-12", "-1e12", "1000000000000"),
    ("1000000", "999999.999999999999", "", "999999999999.999999"),
    ("1e12", "0.0000000000015", "", "2"),
  )
  expect decoder_of("scale,bias", "{scale},{bias}").value(number(count)) is some(decoded)
    and units.exact(decoded) == value
}

test "a result beyond ±1e12 is unusable" {
  count = number(each("1000000.000000000001", "-1000000.000000000001", "1e12", "-1e308"))
  expect decoder_of("scale", "1e6").value(count) is none
}

test "a state has its count's name, or is called by its count" {
  decoder = decoder_of("codes", " 0 = UP ; 1=DOWN;2=DOWN; -1=A = B", "state")
  expect ["0", "1", "2.0", "-1", "03", "1.50"].map(count => decoder.state(number(count)))
    == ["UP", "DOWN", "DOWN", "A = B", "code 3", "code 1.5"]
}

test "with bits, a stored number has to be a 32-bit word" {
  decoder = decoder_of("bits", " 3 - 12 ")
  expect ["0", "2226.0", "4294967295"].filter_map(word => decoder.count(number(word))?.to_int())
    == [0, 556, 1023]
  expect decoder.count(number(each("-1", "4294967296", "1002.5", "1002.0000001", "1e30"))) is none
}

test "it's the count, with its sign, that may be invalid" {
  decoder = decoder_of("bits,signed,invalid", "2-13,yes, -2048 ; 2047;6")
  expect ["4096", "8190", "6", "13"].map(word => decoder.count(number(word))?.to_int())
    == [none, -1, 3, none]

  unpacked = decoder_of("invalid,scale", "6,2")
  expect ["6.0", "3", "6.0000001"].map(stored => unpacked.count(number(stored)) is none)
    == [true, false, false]
}
