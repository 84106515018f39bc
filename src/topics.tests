test "a topic is words with dots between them" {
  expect Topic.of(each("build", "build.app-1.done", "édition./home/ann")) is not none
  expect Topic.of(each("", ".", "a.", ".a", "a..b", "a b", "a\nb", "a.*", "a*")) is none
  expect Topic.of("a".repeat(1024)) is not none
  expect Topic.of("a".repeat(1025)) is none
}

test "a star in a pattern is a whole word" {
  expect Pattern.of(each("a", "*", "**", "a.*.b", "**.a.**")) is not none
  expect Pattern.of(each("", "a.", "a*", "***", "a b", "*..*")) is none
}

fn is_match(pattern: Str, topic: Str) -> Bool { matches(words_of(pattern), words_of(topic)) }

test is_match {
  "build.done", "build.done"    => true
  "build", "builds"             => false
  "build", "Build"              => false
  "build", "build.done"         => false
  "build.*", "build.done"       => true
  "build.*", "build"            => false
  "build.*", "build.app.done"   => false
  "build.**", "build"           => true
  "build.**", "build.app.done"  => true
  "**.done", "build.app.done"   => true
  "**.done", "build.done.late"  => false
  "a.**.a", "a"                 => false
  "**.app.**", "build.app.done" => true
  "*.**.*", "build"             => false
}

test "many wildcards don't make a match slow" {
  expect not is_match("{"**.a.".repeat(200)}b", "{"a.".repeat(500)}a")
}
