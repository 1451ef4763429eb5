// The words that make a figure inexact, as in "about 200" or "more than £10m".
import ./cursor { Vocabulary }

const either_way = "about around roughly nearly almost approximately over under than"

// Only the word just before the figure is asked about, so "at least" is known by its "least".
const last_words = Vocabulary("{either_way} least most")

// Every word between two prices is asked about, so this has the start of "just over" or "as much
// as". It has no "at", so "£5 to at least £10m" isn't taken as a range.
const range_words = Vocabulary("{either_way} just more less as much up to")

// A figure after such a word is hedged already, and so isn't rounded.
pub fn ends_hedge(word: Str) -> Bool { last_words.has(word) }

pub fn may_be_in_range(word: Str) -> Bool { range_words.has(word) }
