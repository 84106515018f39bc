test "a topic is words with dots between them" {
  expect Topic.of(each("build", "build.app-1.done", "édition./home/ann")) is not none
  expect Topic.of(each("", ".", "a.", ".a", "a..b", "a b", "a\nb", "a.*", "a*")) is none
  expect Topic.of("a".repeat(1024)) is not none
  expect Topic.of("a".repeat(1025)) is none
}
