# Year 7 maths, first half of the spring term.

gaps 2, 7, 14 days
review-length 5 min

topic Place value | 45 min
topic Fractions | 90 min
topic Decimals | 60 min | after Place value | after Fractions
topic Percentages | 70 min | after Decimals
topic Mean, median and mode | 40 min
topic Ratio | 80 min | after Fractions

lesson 2027-01-11 | 50 min
lesson 2027-01-13 | 50 min
lesson 2027-01-15 | 35 min
lesson 2027-01-18 | 50 min
lesson 2027-01-20 | 50 min
lesson 2027-01-22 | 35 min
lesson 2027-01-25 | 50 min
lesson 2027-01-27 | 50 min
lesson 2027-01-29 | 35 min
lesson 2027-02-01 | 50 min
lesson 2027-02-03 | 50 min
lesson 2027-02-05 | 35 min
lesson 2027-02-08 | 50 min
lesson 2027-02-10 | 50 min
lesson 2027-02-12 | 35 min
