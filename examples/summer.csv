from,to,days,codes
2027-04-01,2027-10-31,Fri Sat,MIN2
2027-07-01,2027-08-31,,MIN3
