fn total(distances: [Str]) -> Text {
  var sum = Length.zero()
  for distance in distances {
    sum = sum.plus(Length.read(distance) else panic("it's a distance"))
  }

  "{sum}"
}

expect total([]) == "0"
expect total(["007"]) == "7"
expect total([".5", "2."]) == "2.5"
expect total(["0.1", "0.2"]) == "0.3"
expect total(["12.50", "3", "0.005"]) == "15.505"

expect total(["99999999999999999999", "1.00000000000000000001"])
  == "100000000000000000000.00000000000000000001"

test "only a plain decimal number is a distance" {
  expect Length.read(each("", ".", "-1", "+1", "1e3", "1.2.3", "1,5", "12m", "1_000")) is none
}

test "a total agrees with counting centimetres" (centimetres: List<u32>) {
  as_metres = centimetres.map(n => "{n / 100}.{Int(n % 100).zero_pad(2)}")
  var distances: List<Str> = ["0.00"]
  for distance in as_metres { distances.push(distance) }
  sum = centimetres.sum(n => Int(n))
  expect total(distances) == "{sum / 100}.{(sum % 100).zero_pad(2)}"
}
