import ./channels

// Reads the decoder of a channel that has these further columns and cells.
fn decoder_of(columns: Str, cells: Str, kind: Str = "number") -> Decoder {
  channels.parse("channel,kind,tolerance,{columns}\na,{kind},0,{cells}\n")[0].decoder
    else panic("the channel isn't decoded")
}

fn number(text: Str) -> Number { numbers.parse(text) else panic("not a number") }

test "a value is rounded once, with halves away from zero" {
  (count, scale, bias, value) = each(
    ("556", "4", "-1000", "1224"),
    ("4", "0.087890625", "", "0.351563"),
    ("-4", "0.087890625", "", "-0.351563"),
    ("4", "0.087890625", "-1", "-0.648438"),
    ("4", "-0.087890625", "1", "0.648438"),
    ("304.8", "3.280839895013", "", "1000"),
    ("0.00000049", "1e6", "", "0.49"),
    ("0.00000049999999999999999999999999999999999999999999", "", "0", "0"),
    ("2e24", "1e-12", "-1e12", "1000000000000"),
    ("1000000", "999999.999999999999", "", "999999999999.999999"),
    ("1e12", "0.0000000000015", "", "2"),
  )
  expect decoder_of("scale,bias", "{scale},{bias}").value(number(count)) is some(decoded)
    and units.exact(decoded) == value
}

test "a result beyond ±1e12 is unusable" {
  count = number(each("1000000.000000000001", "-1000000.000000000001", "1e12", "-1e308"))
  expect decoder_of("scale", "1e6").value(count) is none
}

test "a state has its count's name, or is called by its count" {
  decoder = decoder_of("codes", " 0 = UP ; 1=DOWN;2=DOWN; -1=A = B", "state")
  expect ["0", "1", "2.0", "-1", "03", "1.50"].map(count => decoder.state(number(count)))
    == ["UP", "DOWN", "DOWN", "A = B", "code 3", "code 1.5"]
}
