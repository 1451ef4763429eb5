// Reads ranges of prices back from the script, to see that no scale is lost without a flag.
import ./draws { Small }
import ./english { parse, without }
import ./helpers { doubts, offered, to_check }

test "the low end of a range of prices offers the scale of its high end" (low: Small, high: Small) {
  for joint in [" to ", " or ", " and ", " - ", " – "] {
    for (form, zeros) in [("k", 3), ("m", 6), (" million", 6), ("bn", 9)] {
      for sign in ["", "£"] {
        text = "£{low}{joint}{sign}{high}{form}"
        heard = offered(text).map(words => parse(without(words.trim_suffix("s"), " pound")))
        expect heard.sorted() == [Int(low), low * 10.pow(zeros)] and not to_check(text).is_empty()
      }
    }
  }
}

const dashes: List<Text> = ["-", "\u{2010}", "\u{2011}", "\u{2012}", "–", "—", "―", "−", "--"]

// The value of the first price, in each reading that's offered for it.
fn low_ends(text: Str, name: Str) -> List<Int> {
  offered(text).map(words => parse(words.cut_text(" {name}").0))
}

test "no dash between two prices lets the first lose the second's scale without a flag" (
  low: Small,
  high: Small,
  kind: u8,
) {
  set_time_limit(120s)
  (sign, name) = [("£", "pound"), ("$", "dollar"), ("US$", "U-S"), ("€", "euro")][kind % 4]
  (form, zeros) = [("k", 3), (" grand", 3), ("m", 6), (" million", 6), ("bn", 9)][kind % 5]
  (alone, shared) = (Int(low), low * 10.pow(zeros))
  for dash in dashes {
    for joint in [Text(dash), " {dash} ", " {dash}", "{dash} ", "{dash}\n"] {
      text = "{sign}{low}{joint}{sign}{high}{form}"

      // A hyphen or an en dash with a space beside it is read as "to" is, with the plain price
      // first.
      is_like_to = joint.has(' ') and dash is not "—" | "―" | "−" | "--"
      expect low_ends(text, name)
        == if low < high and not is_like_to { [shared, alone] } else { [alone, shared] }
      expect not doubts(text).is_empty()
      expect low_ends("{sign}{1000 + low}{joint}{sign}{high}{form}", name) == [1000 + low]
    }
  }
}

test "nor does a third price, or a range that wraps or has one sign" (low: Small, high: Small) {
  for text in ["£1-£{low}-£{high}m", "£{low} to\n£{high}m", "£{low}—{high}bn"] {
    expect doubts(text).any(both => both.count("illion pounds") > 0)
  }
}

test "nor does a hedge before the second price, which leaves the plain price first" (
  low: Small,
  high: Small,
) {
  for joint in ["to about", "and just over", "to more than", "or as much as", "up to", "&"] {
    text = "£{low} {joint} £{high}m"
    expect low_ends(text, "pound") == [Int(low), low * 1_000_000] and doubts(text).size == 1
  }
}
