import ./numerals { write }

expect write(whole(0)) == "zero"
expect write(whole(15)) == "fifteen"
expect write(whole(40)) == "forty"
expect write(whole(105)) == "one hundred and five"
expect write(whole(1_005)) == "one thousand and five"
expect write(whole(20_001)) == "twenty thousand and one"
expect write(whole(1_000_200)) == "one million two hundred"

expect write(whole(7_000_086_000_999))
  == "seven trillion eighty-six million nine hundred and ninety-nine"

expect write(figure(Figure { whole: 0, places: [0, 5] })) == "zero point zero five"
expect write(figure(Figure { whole: 20, places: [1, 0] })) == "twenty point one zero"
expect write(digits([0, 8, 0, 0])) == "oh eight oh oh"

expect write(year(1066)) == "ten sixty-six"
expect write(year(1900)) == "nineteen hundred"
expect write(year(1905)) == "nineteen oh five"
expect write(year(2000)) == "two thousand"
expect write(year(2009)) == "two thousand and nine"
expect write(year(2027)) == "twenty twenty-seven"
expect write(year(2019)) == "twenty nineteen"
