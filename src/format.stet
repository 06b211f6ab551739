// Numbers as the screen shows them.

// To the nearest hundredth, which is exact for the time of a sample.
pub fn seconds(ms: Int) -> Text {
  hundredths = (ms.abs() + 5) / 10
  sign = if ms < 0 and hundredths > 0 { "-" } else { "" }
  "{sign}{hundredths / 100}.{(hundredths % 100).zero_pad(2)}"
}

test seconds {
  0      => "0.00"
  12_340 => "12.34"
  9995   => "10.00"
  -4     => "0.00"
  -1050  => "-1.05"
}
