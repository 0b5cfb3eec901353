#!/bin/sh
# Six importers send overlapping sales without a pause while months are closed under them. Every
# sale has to count once, and each importer's own in the month that it was told.
set -eu

printf 'from,percent\n0,5\n' > plan.csv
"$PROGRAM" book init 2027-01

keep_importing() {
  for round in $(seq 40); do
    told=$(printf 'kind,id,rep,amount\nsale,own-%s-%s,Ann,1\nsale,shared-%s,Bo,1\n' "$1" $round $round |
      "$PROGRAM" book import -)
    echo "own-$1-$round $(echo "$told" | cut -d ' ' -f 4)"
  done > "told.$1"
}

importers=
for importer in 1 2 3 4 5 6; do
  keep_importing $importer &
  importers="$importers $!"
done

for month in 01 02 03 04 05 06 07 08 09 10 11; do
  "$PROGRAM" book close 2027-$month --plan plan.csv > /dev/null
done

for importer in $importers; do wait "$importer"; done
"$PROGRAM" book close 2027-12 --plan plan.csv > /dev/null

for month in 01 02 03 04 05 06 07 08 09 10 11 12; do
  tail -n +2 book/2027-$month-closed/sales.csv | sed "s/,.*/ 2027-$month/"
done | sort > counted

test "$(cat book/*-closed/excluded.csv | wc -l)" -eq 12  # They have only their headers.
sort told.* > told
test "$(wc -l < told)" -eq 240
grep '^own' counted | diff told -
seq -f 'shared-%g' 40 | sort > shared
grep '^shared' counted | cut -d ' ' -f 1 | sort | diff shared -
