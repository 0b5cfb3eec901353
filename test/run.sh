#!/bin/sh
# Closes a month with real processes, pipes and locks: one importer is slow, one is killed, and one
# begins after the cut. $PROGRAM is the built program, and this runs in an empty folder.
set -eu

header=kind,id,rep,amount,sale
started=
trap 'kill -9 $started 2> /dev/null || true' EXIT

await_status() {
  for _ in $(seq 600); do
    if "$PROGRAM" book status | grep -qF -- "$1"; then return; fi
    sleep 0.1
  done
  echo "the status never showed '$1'"
  exit 1
}

expect_file() {
  file=$1
  shift
  printf '%s\n' "$@" | diff - "$file"
}

printf 'from,percent\n0,5\n100,10\n' > plan.csv
"$PROGRAM" book init 2027-01
mkfifo slow doomed

"$PROGRAM" book import slow &
slow=$!
"$PROGRAM" book import - --name doomed < doomed &
doomed=$!
started="$slow $doomed"
exec 3> slow 4> doomed
printf '%s\nsale,S1,Ann,80,\n' $header >&3
printf '%s\nsale,S2,Bo,50,\n' $header >&4
await_status "(slow, 1 row): running as process $slow"
await_status "(doomed, 1 row): running as process $doomed"

"$PROGRAM" book close 2027-01 --plan plan.csv 3>&- 4>&- &
closer=$!
started="$started $closer"
await_status '2027-02 open'

# The closer is now frozen, and a new importer still gets through.
kill -STOP $closer
printf '%s\nsale,S1,Ann,80,\nsale,S2,Bo,50,\nrefund,R1,,20,S3\n' $header > late.csv
timeout 60 "$PROGRAM" book import late.csv | grep -F 'of 2027-02 is complete'
kill -CONT $closer

echo sale,S3,Ann,40, >&3
exec 3>&-
wait $slow
started="$doomed $closer"
sleep 0.3
test ! -e book/2027-01-closed

kill -9 $doomed
wait $closer
started=
expect_file book/2027-01-closed/sales.csv sale,rep,amount,earned S1,Ann,80.00,4.00 S3,Ann,40.00,3.00
grep -F ',doomed,1,the importer died,' book/2027-01-closed/excluded.csv
test "$(stat -c %A book/2027-01-closed/*.csv book/2027-01-closed/*.txt | grep -c w)" -eq 0

# An edited report, or a pipe in a report's place, stops nothing, even if the warning is lost.
cp -p book/2027-01-closed/statements.csv original
chmod u+w book/2027-01-closed/statements.csv
echo Cy,0,0.00,0.00,0.00,0.00,9.00 >> book/2027-01-closed/statements.csv
rm -f book/2027-01-closed/held.csv
mkfifo book/2027-01-closed/held.csv
timeout 60 "$PROGRAM" book status > shown
expect_file shown '2027-01 closed' '  held.csv has been changed' \
  '  statements.csv has been changed' '2027-02 open, 1 complete import'

timeout 60 "$PROGRAM" book close 2027-02 --plan plan.csv 2> /dev/full
expect_file book/2027-02-closed/sales.csv sale,rep,amount,earned S2,Bo,50.00,2.50
grep -Fx R1,S3,Ann,2027-01,3.00,20.00,20.00,1.50 book/2027-02-closed/adjustments.csv

# README.md's way to get the reports back. They're as private as the umask asks.
mv book/2027-01-closed edited
(umask 027 && "$PROGRAM" book close 2027-01 --plan plan.csv)
cmp original book/2027-01-closed/statements.csv
test "$(stat -c %a book/2027-01-closed/statements.csv)" = 440
