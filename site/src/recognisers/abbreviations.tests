import ../rules/helpers { doubts, said }

expect said("Dr. Patel met Prof Li and Mr and Mrs. Cole.")
  == "Doctor Patel met Professor Li and Mister and Missus Cole."

expect said("at St. Mary's on Mill Rd. He left") == "at Saint Mary's on Mill Road. | He left"
expect said("on King St. Police came") == "on King Street. | Police came"
expect said("on King St. today") == "on King Street today"
expect doubts("Bury St Edmunds") == ["Saint / Street"]
expect doubts("in St Ives and King St today").is_empty()
expect doubts("Sen. Warren and Gen Z") == ["Senator / Sen"]

expect said("Smith & Co, M&S, e.g. Leeds v Hull etc.")
  == "Smith and Company, M and S, for example Leeds versus Hull et cetera."

expect said("a Co-op") == "a Co-op"
expect said("No. 10 is #1") == "Number ten is number one"
expect doubts("No 5-year-old") == ["No / Number"]
