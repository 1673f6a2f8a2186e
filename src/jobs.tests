import json
import ./samples { job }

fn arrival(ship: Str, end: Str) -> Text {
  `{"id":"a","class":"cargo","start":"2027-03-01T12:00:00+02:00",`
    + "\"ship\":\"{ship}\",\"end\":\"{end}\"}"
}

test "a job is read with any offset from UTC" {
  expect json.decode<Job>(arrival("a", "2027-03-01T12:00:00Z")) == job("a", 1, 3)
}

test "a job has to take some time" {
  end = each("2027-03-01T10:00:00Z", "2027-03-01T09:00:00Z", "2027-03-01T12:00:00", "noon")
  expect json.try_decode<Job>(arrival("a", end)) is none
}

test "a name can't be blank or padded" {
  expect json.try_decode<Job>(arrival(each("", " ", "a "), "2027-03-01T12:00:00Z")) is none
}
