#!/bin/sh
# An export is rewritten in place while it's being imported, by each way of passing a file. The
# simulated machine can't redirect standard input from one, so this takes real processes.
set -eu

rows=999999
importer=
trap 'kill -9 $importer 2> /dev/null || true' EXIT

export_at() { echo kind,id,rep,amount; seq -f "sale,S%06g,Ann,$1" $rows; }
export_at 100 > old.plain
export_at 900 > new.plain
for version in old new; do { echo Sales; cat $version.plain; } > $version.titled; done

import() { exec "$PROGRAM" book import "$1" --rows $rows; }
by_name() { import sales.csv; }
by_descriptor() { import /dev/fd/3 3< sales.csv; }
redirected() { import - < sales.csv; }
open_to_write() { import - <> sales.csv; }
after_title() { { read -r _; import -; } < sales.csv; }

# Starts an import of that file in that way, and stops it while it still has rows to read.
stop_midway() {
  batch=book/2027-01-imports/000001.jsonl
  for _ in $(seq 10); do
    rm -rf book
    "$PROGRAM" book init 2027-01 > /dev/null
    cp "$1" sales.csv
    $2 > told 2>&1 &
    importer=$!
    timeout 60 sh -c "until grep -qs S000001 $batch; do :; done"
    if kill -STOP $importer && test "$(wc -l < $batch)" -lt $((rows * 9 / 10)); then return; fi
    kill -9 $importer || true
    wait $importer || true
  done
  echo "$2: the import always finished too soon"
  exit 1
}

# Lets the import go on, and checks its exit code and what it says.
expect_end() {
  kill -CONT $importer
  wait $importer && code=0 || code=$?
  importer=
  if test $code -eq "$1" && grep -q "$2" told; then return; fi
  echo "$way: exit $code: $(cat told)"
  exit 1
}

check() {
  way=$2
  stop_midway "old.$1" "$way"
  dd if="new.$1" of=sales.csv bs=1M conv=notrunc status=none
  expect_end 1 'batch 1 of 2027-01 is excluded: .*changed'

  # A file that's renamed over it isn't the one that's being read.
  stop_midway "old.$1" "$way"
  cp "new.$1" next.csv
  mv next.csv sales.csv
  expect_end 0 'is complete, with 999,999 rows'
}

for each in by_name by_descriptor redirected open_to_write; do check plain $each; done
check titled after_title
