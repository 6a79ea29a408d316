fn bytes_of(text: Str) -> Int? { Int((try Allowance.read(text)).bytes) }

test "a size is digits, with an optional K or M in either case" {
  expect bytes_of("0") == 0 and bytes_of("0M") == 0
  expect bytes_of("1090") == 1090
  expect bytes_of(each("500K", "500k")) == 500_000
  expect bytes_of(each("2M", "2m")) == 2_000_000
  expect bytes_of("0".repeat(40) + "7K") == 7000
}

test "the largest size is 1,000,000M, however it's written" {
  expect bytes_of(each("1000000M", "1000000000K", "1000000000000")) == 1_000_000_000_000
  expect bytes_of(each("1000001M", "1000000001K", "1000000000001")) is none
  expect bytes_of(each("9223372036854775807", "18446744073709551617") + each("", "M")) is none
}

test "nothing else is a size" {
  expect bytes_of(each("", "K", "1.5M", "1,000", "1_000", "1e3", "0x10", "-0", "+1")) is none
  expect bytes_of(each(" 1", "1 ", "1 K", "1KB", "1KK", "1MK", "1G", "K1", "1é", "١")) is none
}

test "exactly the allowance fits" {
  allowance = Allowance { bytes: 2000 }
  expect allowance.verdict(1200) == "fits: 1,200 of 2,000 bytes, 800 to spare"
  expect allowance.verdict(2000) == "fits: 2,000 of 2,000 bytes, 0 to spare"
  expect allowance.verdict(2001) == "too big: 2,001 of 2,000 bytes, 1 over"
  expect allowance.verdict(12_300) == "too big: 12,300 of 2,000 bytes, 10,300 over"
}
