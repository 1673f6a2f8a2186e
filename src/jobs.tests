import json
import ./samples { job }

fn arrival(ship: Str, end: Str) -> Text {
  `{"id":"a","class":"cargo","start":"2099-03-01T12:00:00+02:00",`
    + "\"ship\":\"{ship}\",\"end\":\"{end}\"}"
}

test "a job is read with any offset from UTC" {
  expect json.decode<Job>(arrival("a", "2099-03-01T12:00:00Z")) == job("a", 10h, 12h)
}

test "a job has to take some time" {
  end = each("2099-03-01T10:00:00Z", "2099-03-01T09:00:00Z", "2099-03-01T12:00:00", "noon")
  expect json.try_decode<Job>(arrival("a", end)) is none
}

test "a name can't be blank or padded" {
  expect json.try_decode<Job>(arrival(each("", " ", "a "), "2099-03-01T12:00:00Z")) is none
}

test "a ship's name is the same in any case, and with any run of spaces" {
  (a, b) = each(
    ("Aurora", "AURORA"),
    ("Nordic Star", "nordic   STAR"),
    ("Göta", "GÖTA"),
    ("Großherzogin", "GROSSHERZOGIN"),
    ("Οδυσσεύς", "ΟΔΥΣΣΕΎΣ"),
    ("Işık", "IŞIK"),
    ("İzmir", "İZMİR"),
  )
  expect ship_key(a) == ship_key(b)
}

test "nothing else in a ship's name is ignored" {
  other = each(
    "Gota II",
    "Go\u{308}ta II",
    "GötaII",
    "Göta-II",
    "Göta II.",
    "Göta\tII",
    "Göta\u{a0}II",
    "Göta \u{2161}",
  )
  expect ship_key(other) != ship_key("Göta II")
}

test "no letter makes another ship by changing its case" {
  for code in 0..0x20000 {
    letter = Char.of(u32(code)) else continue
    if not unicode.is_upper(letter) and not unicode.is_lower(letter) { continue }
    name = "a{letter}"
    for recased in [unicode.upper(name), unicode.lower(name), unicode.lower_simple(name)] {
      expect ship_key(recased) == ship_key(name)
    }
  }
}
