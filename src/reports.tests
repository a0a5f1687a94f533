expect ranges([]) == ""
expect ranges([0, 1, 2, 5, 7, 8]) == "0-2,5,7-8"

test "ranges name just the numbers that they were given" (chosen: List<u8>) {
  numbers: List<Size> = Set.of(chosen).keys().sorted().map(number => Size(number))
  var named = List<Size>()
  for range in ranges(numbers).split(',').filter(range => not range.is_empty()) {
    ends = range.split('-').map(end => end.to_int() else panic("{range} isn't a range"))
    for number in ends[0]..=ends[ends.size - 1] { named.push(number) }
  }

  expect named == numbers
}
