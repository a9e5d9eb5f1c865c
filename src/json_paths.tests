test "a value is found past strings that look like punctuation" {
  text = `{"a:,\"]": [1, {"b": ":"}], "\\" : [ [], "[" ,  7 ]}`
  expect text[offset_of(text, [])..] == text
  expect text[offset_of(text, [0, 1, 0])..].starts_with(`":"}`)
  expect text[offset_of(text, [1])..].starts_with("[ [], ")
  expect text[offset_of(text, [1, 2])..] == "7 ]}"
}
