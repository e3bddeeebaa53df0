#!/bin/sh
# Tests the output and exit codes of the built program, $PROGRAM. It runs in an empty folder.
set -eu

# Runs a command, saves what it prints in the files out and err, and checks its exit code.
expect_exit() {
  expected_code=$1
  shift
  code=0
  "$@" > out 2> err || code=$?
  if [ "$code" != "$expected_code" ]; then
    echo "$*: expected exit code $expected_code, but got $code: $(cat err)"
    exit 1
  fi
}

expect_text() {
  grep -qF -- "$2" "$1" || { echo "expected '$2' in $1, but got: $(cat "$1")"; exit 1; }
}

cat > orders.csv <<'END'
order_id,sku,quantity,unit_price,ship_name,ship_street,ship_city,ship_region,discount,tax,shipping
1,MUG,2,8.00,Ann,1 Elm St,Ely,west,1.00,0.01,5.00
END
printf 'warehouse,region,sku,quantity\nnewark,east,MUG,1\nreno,west,MUG,1\n' > stock.csv

expect_exit 0 "$PROGRAM" orders.csv --stock stock.csv --out today
expect_text out '1 order assigned in 2 parcels, 0 waiting'
expect_text today/reno-header.csv '1,1,2,Ann,1 Elm St,Ely,west,8.00,0.50,0.01,2.50,10.01'
expect_text today/newark-header.csv '1,2,2,Ann,1 Elm St,Ely,west,8.00,0.50,0.00,2.50,10.00'

# The option takes no value, so the export may come straight after it.
expect_exit 0 "$PROGRAM" --shipping-once orders.csv --stock stock.csv --out once
expect_text once/reno-header.csv '1,1,2,Ann,1 Elm St,Ely,west,8.00,0.50,0.01,5.00,12.51'
expect_text once/newark-header.csv '1,2,2,Ann,1 Elm St,Ely,west,8.00,0.50,0.00,0.00,7.50'

expect_exit 3 "$PROGRAM" orders.csv --stock stock.csv --out today
expect_text err 'already exists'

# A folder may be made beforehand, and named with a slash.
mkdir empty
expect_exit 0 "$PROGRAM" orders.csv --stock stock.csv --out empty/
diff -r today empty

# The current folder and a link are refused, even if they're empty.
mkdir here
ln -s here link
for slash in '' /; do
  expect_exit 3 "$PROGRAM" orders.csv --stock stock.csv --out "link$slash"
  expect_text err "split-orders: link: --out can't be a link, so name a new folder inside it"
  expect_exit 3 sh -c 'cd here && "$@"' - "$PROGRAM" ../orders.csv --stock ../stock.csv -o ".$slash"
  expect_text err "split-orders: .: --out can't be the current folder, so name a new folder inside"
done
rmdir here

# The files count, even if the summary can't be printed.
"$PROGRAM" orders.csv --stock stock.csv --out unheard >&- 2> err
expect_text err 'the results were saved'
diff -r today unheard

expect_exit 2 "$PROGRAM" missing --stock stock.csv --out never
expect_text err 'no such file or folder'
test ! -e never

expect_exit 0 "$PROGRAM" --help
expect_text out usage
