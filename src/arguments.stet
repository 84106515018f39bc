// Topics, patterns and names as the command line gives them.
//
// An argument arrives with escapes for the bytes that aren't UTF-8, and for a few valid characters.
// These types are distinct so that one can't be sent to the bus, or measured, in that form.
import system
import ./subscriptions { Name }
import ./topics { Pattern, Topic }

fn as_given(argument: Str) -> Text? { system.raw_name_bytes(argument).into_text() }

pub type TopicArgument = distinct Text
  where as_given(Str(it)) is not none, "isn't UTF-8",
    as_topic(Str(it)) is not none, "has to be words with dots between them, and no spaces or stars"

fn as_topic(argument: Str) -> Topic? { Topic.of(try as_given(argument)) }

pub fn TopicArgument.unescape(self) -> Topic {
  as_topic(Str(self)) else panic("its type checks that")
}

pub type PatternArgument = distinct Text
  where as_given(Str(it)) is not none, "isn't UTF-8",
    as_pattern(Str(it)) is not none,
    "has to be up to 32 words, * or ** with dots between them, and no spaces"

fn as_pattern(argument: Str) -> Pattern? { topics.parse_pattern(try as_given(argument)) }

pub fn PatternArgument.unescape(self) -> Pattern {
  as_pattern(Str(self)) else panic("its type checks that")
}

pub type PatternArguments = List<PatternArgument>
  where 1 <= it.size <= subscriptions.max_patterns, "needs from 1 to 256 patterns"

pub type NameArgument = distinct Text
  where as_given(Str(it)) is not none, "isn't UTF-8",
    as_name(Str(it)) is not none, "has to be up to 255 bytes, with no spaces"

fn as_name(argument: Str) -> Name? { Name.of(try as_given(argument)) }

pub fn NameArgument.unescape(self) -> Name { as_name(Str(self)) else panic("its type checks that") }
