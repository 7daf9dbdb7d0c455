// The words that more than one screen uses.
import ./rules/race { Rest, Rules }

pub fn rest_name(rules: Rules, rest: Rest) -> Text { "{rules.hours(rest)}-hour rest" }

pub fn dogs(count: Int) -> Text { count.with_noun("dog", "dogs") }
