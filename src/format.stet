// Numbers as the screen shows them.

// The time that's printed. It's to the nearest hundredth, which is exact for the time of a sample.
pub fn printed_ms(ms: Int) -> Int { ms.sign() * ((ms.abs() + 5) / 10 * 10) }

pub fn seconds(ms: Int) -> Text {
  hundredths = printed_ms(ms).abs() / 10
  sign = if ms < 0 and hundredths > 0 { "-" } else { "" }
  "{sign}{hundredths / 100}.{(hundredths % 100).zero_pad(2)}"
}

pub fn signed_seconds(ms: Int) -> Text { sign_of(ms) + seconds(ms.abs()) }

// Signed seconds in five columns, so a large one has fewer decimals.
pub fn offset(ms: Int) -> Text {
  if ms.abs() < 9995 { signed_seconds(ms) } else { "{sign_of(ms)}{(ms.abs() + 500) / 1000}s" }
}

fn sign_of(ms: Int) -> Str {
  if ms <= -5 { "-" } else { "+" }
}

test offset {
  -4      => "+0.00"
  -120    => "-0.12"
  9994    => "+9.99"
  9995    => "+10s"
  -61_700 => "-62s"
}

test seconds {
  0      => "0.00"
  12_340 => "12.34"
  9995   => "10.00"
  -4     => "0.00"
  -1050  => "-1.05"
}

test "a time reads back to within its last digit" (ms: i32) {
  exact = F64(ms) / 1000.0
  expect ((seconds(ms).to_float() else panic("it's a number")) - exact).abs() < 0.0051

  signed = offset(ms)
  error = ((signed.trim_suffix("s").to_float() else panic("it's a number")) - exact).abs()
  expect error < if signed.ends_with("s") { 0.5001 } else { 0.0051 }
}
