# The monthly pay run. Paths start from the folder that addup is run in.
input  sheets      sheets/line-*.csv
output slips       out/slips.csv
output exceptions  out/exceptions.csv
output bank        out/bank.csv

document out/slip-*.txt for slips

show sheets.name

same  sheets.period slips.period
each  slips.hours = payable.hours
each  slips.gross = slips.net + slips.deductions
each  rows(bank) = rows(slips)
each  bank.amount = slips.net
total sheets.earned = slips.gross + exceptions.held
total rows(exceptions) <= 2
