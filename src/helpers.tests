// Helpers that the tests share.
import time { Date }
import ./period { Period }

pub fn day(text: Str) -> Date { Date.parse(text) else panic("a test's date is valid") }

pub fn span(from: Str, until: Str) -> Period { Period { from: day(from), until: day(until) } }
