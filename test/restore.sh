#!/bin/sh
# Puts a book back with real commands while an import runs, which then fails or ends well. The
# import that takes its number has to count either way, and the old one has to be sent again.
set -eu

header=kind,id,rep,amount
slow=
trap 'kill -9 $slow 2> /dev/null || true' EXIT

move_book() { mv book broken; cp -a backup book; }
remove_book() { rm -r book; cp -a backup book; }
folders() { rm -r book/2027-01-*; cp -a backup/2027-01-* book; }
files() { rm book/2027-01-*/*; cp -a backup/. book; }

printf 'from,percent\n0,5\n' > plan.csv
mkfifo rows
for way in move_book remove_book folders files; do
  for last_line in 'sale,S2,Bo,40' 'sale,S2,Bo,40\n'; do
    rm -rf book backup broken
    "$PROGRAM" book init 2027-01
    printf '%s\nsale,S0,Cy,100\n' $header | "$PROGRAM" book import -
    cp -a book backup

    "$PROGRAM" book import rows 2> told &
    slow=$!
    exec 3> rows
    printf '%s\nsale,S1,Bo,4000\n' $header >&3
    timeout 60 sh -c 'until grep -qs Bo book/2027-01-imports/000002.jsonl; do sleep 0.01; done'
    $way
    printf '%s\nsale,S3,Ann,1000\n' $header | "$PROGRAM" book import - | grep 'batch 2 .* complete'

    printf "$last_line" >&3
    exec 3>&-
    wait $slow && code=0 || code=$?
    slow=
    test $code -eq 1
    grep 'send it again' told

    "$PROGRAM" book close 2027-01 --plan plan.csv | grep 'excluded: 0'
    printf '%s\n' sale,rep,amount,earned S0,Cy,100.00,5.00 S3,Ann,1000.00,50.00 |
      diff - book/2027-01-closed/sales.csv
  done
done
