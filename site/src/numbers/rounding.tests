fn nearly(whole: Whole, places: List<Digit> = []) -> Rounded {
  Rounded { hedge: :nearly, figure: Figure { whole, places } }
}

fn just_over(whole: Whole, places: List<Digit> = []) -> Rounded {
  Rounded { hedge: :just_over, figure: Figure { whole, places } }
}

expect round(Figure { whole: 2_487_300 }) == nearly(2_500_000)
expect round(Figure { whole: 1_049 }) == just_over(1_000)
expect round(Figure { whole: 995 }) == nearly(1_000)
expect round(Figure { whole: 48, places: [7] }) == nearly(49)
expect round(Figure { whole: 3, places: [1, 4] }) == just_over(3, places: [1])
expect round(Figure { whole: 0, places: [0, 4, 5, 6] }) == nearly(0, places: [0, 4, 6])
expect round(Figure { whole: each(0, 7, 99, 1_200) }) is none
expect round(Figure { whole: 2, places: [5, 0] }) is none
expect round(Figure { whole: 999_999_999_999_999 }) is none
