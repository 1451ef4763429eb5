// What a first visit shows. The news is made up, but the places really are said this way.
import ./rules/names { Entry }

pub const bulletin = """
  # Coast
  A new sea wall at Happisburgh will cost £2,487,300[round], with work starting on 8 Mar. The cliff there has retreated 140m since 1998[year]. [opt 2] Cllr Siobhán Reeve says 1200 residents signed a petition for it. [with 2] She called the decision “long overdue”.
  [with 2] [clip 0:10 Reeve | not a day too soon]

  # Roads
  The A47 is shut near Costessey until 6.30pm, after a lorry shed 12,000 jars of mustard. [opt 3] Drivers face delays of 20-30 mins.

  # Health
  NHS figures show that waits for a scan in Wymondham fell by 12.5% last year. [opt 1] It's the 3rd drop in a row, according to Dr Okafor.

  # Sport and weather
  Norwich beat Leeds 3-0 last night. [opt 4] The crowd of 26,544 was their biggest since 2019. And there'll be frost tonight, with lows of -3C at Cley.
  """

pub const station_list: List<Entry> = [
  Entry { name: "Cley", sounds_like: "KLY" },
  Entry { name: "Costessey", sounds_like: "KOSS-ee" },
  Entry { name: "Happisburgh", sounds_like: "HAYZ-bruh" },
  Entry { name: "Milngavie", sounds_like: "mul-GUY" },
  Entry { name: "Niamh", sounds_like: "NEEV" },
  Entry { name: "Siobhán", sounds_like: "shiv-AWN" },
  Entry { name: "Tacolneston", sounds_like: "TAK-ul-stun" },
  Entry { name: "Wymondham", sounds_like: "WIN-dum" },
]
