#!/bin/sh
# Tests the output and exit codes of the built program, $PROGRAM. It runs in an empty folder.
set -eu

# Runs a command, saves what it prints in the files out and err, and checks its exit code.
expect_exit() {
  expected_code=$1
  shift
  code=0
  "$@" > out 2> err || code=$?
  if [ "$code" != "$expected_code" ]; then
    echo "$*: expected exit code $expected_code, but got $code: $(cat err)"
    exit 1
  fi
}

expect_text() {
  grep -qF -- "$2" "$1" || { echo "expected '$2' in $1, but got: $(cat "$1")"; exit 1; }
}

mkdir shop
cat > shop/suppliers.csv <<END
supplier,lead_days,days_late,minimum,freight
Acme,3,0 0 1 4,200,25
END
cat > shop/items.csv <<END
item,supplier,case_size,unit_cost,holding_cost,shortage
Tea,Acme,6,2,0.5,lost
Jam,Acme,12,3,0.75,backorder
END
cat > shop/sales.csv <<END
date,item,units
2026-03-01,Tea,9
2026-03-02,Jam,4
2026-03-04,Tea,2
END

# A run repeats exactly, though its work is shared among cores, and another seed gives another.
expect_exit 0 "$PROGRAM" shop
expect_text out 'Recommended: '
expect_text out 'Simulated: 18,250 days'
mv out first
expect_exit 0 "$PROGRAM" shop
diff first out
expect_exit 0 "$PROGRAM" shop --seed 2
[ "$(grep Tea first)" != "$(grep Tea out)" ]

if [ -w /dev/full ]; then
  expect_exit 3 sh -c '"$PROGRAM" shop --days 100 > /dev/full'
  expect_text err 'the output is incomplete'
fi

# A seasons.csv that's a link to nothing isn't taken for a missing one, wherever it points.
for target in seasons-2026.csv gone/seasons.csv ../elsewhere.csv sales.csv/x seasons.csv; do
  ln -s "$target" shop/seasons.csv
  for option in --in-cases --ledger; do
    expect_exit 2 "$PROGRAM" shop "$option"
    expect_text err seasons.csv
    [ ! -s out ]
  done
  rm shop/seasons.csv
done

# A link to a sheet that's there is followed.
printf 'season,starts\nEarly,03-01\nLate,03-03\n' > shop/seasons-2026.csv
ln -s seasons-2026.csv shop/seasons.csv
expect_exit 0 "$PROGRAM" shop --days 400
expect_text out 'Late starts on 03-03.'

expect_exit 2 "$PROGRAM" missing
expect_text err 'no such file or folder'

expect_exit 0 "$PROGRAM" --help
expect_text out usage
