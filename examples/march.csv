date,codes
2027-03-01,MIN3
2027-03-05,THRU3
2027-03-07,CTD
2027-03-08,CTA
2027-03-09,CLOSED
