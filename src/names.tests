test "a name's number is its first position" (texts: List<Text>, other: Text) {
  names = Names.of(texts)
  for text in texts + [other] {
    expect names.find(text) == texts.find(text).map(at => u32(at))
  }
}

test "names of any size are told apart by any one byte, and by their sizes" {
  var texts = List<Text>()
  for size in 0..40 {
    texts.push("\0".repeat(size))
    for at in 0..size {
      texts.push("\0".repeat(at) + "b" + "\0".repeat(size - at - 1))
    }
  }

  names = Names.of(texts)
  for number, text in texts { expect names.find(text) == u32(number) }
}

test "thousands of similar names are found, nearly all of them in their rows" {
  prefix = each("", "city ", "a longer name with ")
  suffix = each("", " in the middle")
  names = Names.of(List.filled_by(3270, number => "{prefix}{number}{suffix}"))
  for number in 0..3270 { expect names.find("{prefix}{number}{suffix}") == u32(number) }
  expect names.find("{prefix}3270{suffix}") is none and names.unplaced.size < 10
}
