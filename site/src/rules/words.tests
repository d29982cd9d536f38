expect Kind.title.words() == [:duchess, :empress, :princess]
expect write([:your, :voice, :be, :sweeter]) == "your voice is sweeter"
expect parse("O Magpie") is none

test "a speech that's written down reads back the same" (speech: List<Word>) {
  expect parse(write(speech)) == speech
}
