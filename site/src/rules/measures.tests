// Reads measures, weights and heights back from the script.
import ./draws { Cents, Digit, Leading, Small }
import ./english { parse_decimal, parse_measures, without }
import ./helpers { offered, said, to_check }

const units = """
  %=per cent, °C=degrees Celsius, °F=degrees Fahrenheit, °=degrees, mph=miles an hour,
  km/h=kilometres an hour, km²=square kilometres, sq km=square kilometres, m²=square metres,
  sq ft=square feet, km=kilometres, cm=centimetres, mm=millimetres, ft=feet, in=inches, ha=hectares,
  kg=kilograms, mg=milligrams, g=grams, lb=pounds, oz=ounces, ml=millilitres, kWh=kilowatt hours,
  kW=kilowatts, MW=megawatts, GW=gigawatts, hrs=hours, mins=minutes, secs=seconds, yrs=years,
  pts=points, p=pence
  """

test "a measure keeps its figure, its sign and its unit" (whole: Small, tenths: Digit) {
  for pair in units.split(',') {
    (form, name) = pair.trim().cut('=')
    words = without(said("{whole}.{tenths}{form}"), " {name else ""}")
    expect parse_decimal(words) == "{whole}.{tenths}"
    expect said("-{whole}.{tenths}{form}") == "minus {words} {name else ""}"
  }
}

test "a figure with tn, pt or g offers each thing that it may be, with the same value" (
  whole: Small,
  tenths: Digit,
) {
  for figure in ["{whole}", "{whole}.{tenths}", "{tenths}"] {
    s = if figure == "1" { "" } else { "s" }
    for gap in ["", " "] {
      for (form, names) in [("tn", ["trillion", "tonne{s}"]), ("pt", ["point{s}", "pint{s}"])] {
        heard = offered(figure + gap + form)
          .map(words => words.cut_last(' '))
          .map(((number, unit)) => "{parse_decimal(number)} {unit else ""}")
        expect heard == names.map(unit => "{figure} {unit}")
        expect to_check(figure + gap + form).size == 1
        expect offered("1-{figure}{gap}{form}")
          == offered(figure + gap + form).map(words => "one to {words}")
      }
    }

    is_network = figure is "2" | "3" | "4" | "5" | "6"
    expect to_check("{figure}g")
      == if is_network { ["{said("{figure} grams")} / {said("{figure}G")}"][..] } else { [] }
    for text in [
      "${figure}tn",
      "£1-{figure}tn",
      "{figure}tn dollars",
      "{figure}trn",
      "{figure}pts",
      "{figure}kg",
    ] {
      expect to_check(text).is_empty()
    }
  }
}

test "a weight or a height keeps each of its figures, with the right unit" (
  large: Small,
  small: Small,
) {
  weight = ["{large} stone", small.with_noun("pound", "pounds")]
  height = [large.with_noun("foot", "feet"), small.with_noun("inch", "inches")]
  for gap in [" ", "", "-"] {
    for (text, measures) in [
      ("{large}st{gap}{small}lb", weight),
      ("{large}st{gap}{small} lbs", weight),
      ("{large}ft{gap}{small}in", height),
      ("{large}ft{gap}{small}ins", height),
    ] {
      expect to_check(text).is_empty()
      expect parse_measures(said(text)) == measures
    }
  }
}

test "a weight or a height keeps both figures when its last unit is left off" (
  large: Small,
  small: Cents,
) {
  for (form, measure) in [("st", "{large} stone"), ("ft", large.with_noun("foot", "feet"))] {
    expect parse_measures(said("{large}{form}{small} now")) == [measure, "{small} now"]
  }
}

test "a weight or a height keeps its fraction too" (large: Small, whole: Leading) {
  fractions = [("½", "a half"), (" 1/2", "a half"), ("¼", "a quarter"), (" 3/4", "three quarters")]
  for (fraction, part) in fractions {
    for (start, end, measures, unit) in [
      ("{large}st ", "lb", ["{large} stone"][..], "pounds"),
      ("{large}ft ", "in", [large.with_noun("foot", "feet")][..], "inches"),
      ("", "st", [], "stone"),
    ] {
      text = "{start}{whole}{fraction}{end}"
      expect to_check(text).is_empty()
      expect parse_measures(said(text).replace(" and {part}", "")) == measures + ["{whole} {unit}"]
      expect said(text).ends_with(" and {part} {unit}")
    }
  }
}

test "a lone figure with st is a placing only if that's how its ordinal ends" {
  for value in 0..=1200 {
    ordinal = said("{value}th")
    if ordinal.ends_with("first") {
      expect said("{value}st") == ordinal
    } else {
      expect parse_measures(said("{value}st")) == ["{value} stone"]
    }

    expect parse_measures(said("{value}.1st")) == ["{value}.1 stone"]
  }
}
