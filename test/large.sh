#!/bin/sh
# Closes two months of 500,000 sales each, and compares the statements with awk's own sums. The
# second month also repeats a fifth of the first, and refunds another fifth in full.
set -eu

sales() {
  awk -v from="$1" -v to="$2" 'BEGIN {
    print "kind,id,rep,amount,sale"
    for (i = from; i < to; i++) printf "sale,S%d,rep%03d,%d.%02d,\n", i, i % 997, i % 500 + 1, i % 100
  }'
}

# Prints each rep's commission on those sales, at 5% up to 100,000 and 10% above it.
commissions() {
  sales "$1" "$2" | awk -F , 'NR > 1 { sub(/\./, "", $4); sold[$3] += $4 } END {
    for (rep in sold) {
      above = sold[rep] > 10000000 ? sold[rep] - 10000000 : 0
      cents = int((sold[rep] * 5 + above * 5 + 50) / 100)
      printf "%s,%d.%02d\n", rep, cents / 100, cents % 100
    }
  }' | sort
}

column() { tail -n +2 "$1" | tr -d '"' | cut -d , -f "$2"; }

printf 'from,percent\n0,5\n100000,10\n' > plan.csv
"$PROGRAM" book init 2027-01
sales 0 500000 | "$PROGRAM" book import - --rows 500000
"$PROGRAM" book close 2027-01 --plan plan.csv

sales 400000 1000000 | "$PROGRAM" book import - --rows 600000
sales 0 100000 | sed -E 's/^sale,(S[0-9]+)(.*)/refund,R\1\2\1/' | "$PROGRAM" book import -
"$PROGRAM" book close 2027-02 --plan plan.csv

commissions 0 500000 > expected
column book/2027-01-closed/statements.csv 1,4 | diff expected -
commissions 500000 1000000 > expected
column book/2027-02-closed/statements.csv 1,4 | diff expected -
column book/2027-01-closed/sales.csv 1,4 | sed -n 1,100000p > expected
column book/2027-02-closed/adjustments.csv 2,8 | cmp expected -

# 100,000 more reps each have a rate of their own and a draw of 60.00, and sell 100.00. In April they
# have left the plan, and still owe what they drew beyond their commission.
each_rep() { awk "BEGIN { for (i = 0; i < 100000; i++) printf $1 }"; }
{ printf 'rep,from,percent,draw\n,0,5,\n'; each_rep '"new%05d,0,%d,60\n", i, i % 50'; } > terms.csv
{ echo kind,id,rep,amount; each_rep '"sale,N%d,new%05d,100\n", i, i'; } | "$PROGRAM" book import -
"$PROGRAM" book close 2027-03 --plan terms.csv
"$PROGRAM" book close 2027-04 --plan plan.csv
"$PROGRAM" book payouts --month 2027-04 > printed
each_rep '"new%05d,0.00,%d.00\n", i, 60 - i % 50' > expected
column printed 2,7,8 | cmp expected -

# In May each of their sales is refunded with a figure of 20.00, which is more than some earned.
{ echo kind,id,sale,amount,take_back; each_rep '"refund,F%d,N%d,1,20\n", i, i'; } > figures.csv
"$PROGRAM" book import figures.csv
"$PROGRAM" book close 2027-05 --plan plan.csv
each_rep '"new%05d,%d.00\n", i, (i % 50 < 20 ? i % 50 : 20)' > expected
column book/2027-05-closed/payouts.csv 2,4 | cmp expected -
