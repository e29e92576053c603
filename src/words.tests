test "a wording ignores case, spacing and punctuation" {
  expect wording_of("  The ÉLAN,\tof 2 cats!") == "the élan of 2 cats"
  expect wording_of("* * *") == ""
  expect wording_of("किराया देना।") == "किराया देना"
  expect wording_of("ค่าเช่า") == "ค่ าเช่ า"
  expect wording_of("第3条abc。") == "第 3 条 abc"
}

test "the three kinds of word differ at punctuation, and all end at a wide character" {
  text = "Non-exclusive. 春眠"
  var words = List<Text>()
  each_word(text, (start, end) => words.push(text[start..end]))
  expect words == ["Non", "-", "exclusive", ".", "春", "眠"]
  expect wording_of(text) == "non exclusive 春 眠"
  expect text[..first_word_end(text)] == "Non-exclusive." and text[last_word_start(text)..] == "眠"
}
