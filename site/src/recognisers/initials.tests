import ../rules/helpers { doubts, said }

expect said("BBC, MPs, the UK's and NATO") == "B-B-C, M-Ps, the U-K's and NATO"
expect doubts("the WHO and the BBC") == ["WHO / W-H-O"]
expect said("WHO[letters]") == "W-H-O"
expect doubts("RAIN IS DUE").is_empty()
expect said("the U.S. Navy and J. R. Hartley") == "the U-S Navy and J R Hartley"
expect said("in the U.S. The end") == "in the U-S. | The end"
expect said("Charles III and Grade II") == "Charles the third and Grade two"
expect said("A47, A149, H5N1 and 5G") == "A forty-seven, A one four nine, H five N one and five G"
