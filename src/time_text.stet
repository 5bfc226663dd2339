// How the report writes a time. Both ways have three decimal places and no unit, and round down.

pub fn in_milliseconds(time: Duration) -> Text {
  "{time.ms()}.{(time.micros() % 1000).zero_pad(3)}"
}

pub fn in_seconds(time: Duration) -> Text { "{time.seconds()}.{(time.ms() % 1000).zero_pad(3)}" }

expect in_milliseconds(1_002_003us) == "1002.003" and in_seconds(1_002_999us) == "1.002"
