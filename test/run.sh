#!/bin/sh
# Tests the output and exit codes of the built program, $PROGRAM. It runs in an empty folder.
set -eu

# Runs a command, saves what it prints in the files out and err, and checks its exit code.
expect_exit() {
  expected_code=$1
  shift
  code=0
  "$@" > out 2> err || code=$?
  if [ "$code" != "$expected_code" ]; then
    echo "$*: expected exit code $expected_code, but got $code: $(cat err)"
    exit 1
  fi
}

expect_text() {
  grep -qF -- "$2" "$1" || { echo "expected '$2' in $1, but got: $(cat "$1")"; exit 1; }
}

cat > rules <<END
minimum diameter 840
replacement diameter 920
axle limit 1
bogie limit 5
vehicle limit 12
wear 6 loses 14
END

printf 'bogie,axle,side,diameter,wear\nA,1,left,900,6\nA,1,right,900,0\n' > wheels
expect_exit 0 "$PROGRAM" wheels --rules rules
expect_text out '14.00  886.00  restores its flange'
expect_text out '13.00  887.00  axle limit: 1.00 above bogie A axle 1 left'

expect_exit 1 "$PROGRAM" rules --rules rules
expect_text err 'the header has no "bogie" column'

expect_exit 2 "$PROGRAM" missing --rules rules
expect_text err 'no such file or folder'

if [ -w /dev/full ]; then
  expect_exit 3 sh -c '"$PROGRAM" wheels --rules rules > /dev/full'
  expect_text err 'the plan is incomplete'
fi

# Far more wheels than any vehicle has. The last one holds all the others down.
awk 'BEGIN {
  print "bogie,axle,side,diameter,wear"
  for (i = 0; i < 4000; i++) print int(i / 4) "," int(i / 2) "," (i % 2 ? "R" : "L") ",900," (i == 3999)
}' > many
expect_exit 0 "$PROGRAM" many --rules rules
expect_text out '4,000 wheels on 2,000 axles in 1,000 bogies: 4,000 to cut, 0 to leave, 0 condemned.'
[ "$(grep -c '2.00  898.00  vehicle limit: 12.00 above bogie 999 axle 1999 right' out)" = 3996 ]

# It has the same plan under rules that it fits, with a spreadsheet's empty rows after it.
mv out unchecked
awk 'BEGIN { printf "layout"; for (i = 0; i < 1000; i++) printf " 2"; print "" }' >> rules
echo 'diameter range 800 to 920' >> rules
awk '{ print (NR == 1 ? "vehicle" : 7) "," $0 } END { for (i = 0; i < 100000; i++) print ",,,,," }' \
  many > export
expect_exit 0 "$PROGRAM" export --rules rules
cmp out unchecked

# A long wear table, given backward and twice, is listed in order on one line.
sed '/^wear/d' rules > long_table
awk 'BEGIN { for (i = 3999; i >= 0; i--) print "wear", i % 2000 + 1, "loses", i % 2000 }' >> long_table
expect_exit 0 "$PROGRAM" many --rules long_table
awk 'BEGIN {
  for (i = 0; i < 2000; i++) printf "%s %d.00 loses %d.00", (i ? "," : "Wear table:"), i + 1, i
  print "."
}' > listed
tail -n 1 out | cmp - listed

# With an axle missing, even the last of its bogies is named.
sed 2,3d many > short
expect_exit 1 "$PROGRAM" short --rules rules
expect_text err 'but found bogie 0 with 1 axle, bogie 1 with 2 axles'
expect_text err 'bogie 999 with 2 axles'
[ ! -s out ]

# A vehicle that large is refused spares.
echo 'wheelset,side,diameter,wear' > spares
expect_exit 1 "$PROGRAM" many --rules rules --spares spares
expect_text err 'too many axles'

# The most axles and spares, with every axle condemned. The spares are all close in size, and every
# bogie would like the last two, which are the only ones whose wheels already match.
sed '/layout/d' rules > any_layout
awk 'BEGIN {
  for (i = 0; i < 198; i++) printf "W%d,L,%.2f,0\nW%d,R,%.2f,0\n", i, 853 + i * 0.03, i, 856 + i * 0.03
  for (; i < 200; i++) printf "W%d,L,860,0\nW%d,R,860,0\n", i, i
}' >> spares
for axles_per_bogie in 1 2 3 6; do
  awk -v n="$axles_per_bogie" 'BEGIN {
    print "bogie,axle,side,diameter,wear"
    for (i = 0; i < 12; i++) print int(i / 2 / n) "," int(i / 2) "," (i % 2 ? "R" : "L") ",830,0"
  }' > scrap
  expect_exit 0 timeout 5 "$PROGRAM" scrap --rules any_layout --spares spares
  expect_text out 'Wheelsets changed: 6. Metal cut: 0.00, of which 0.00 is for matching.'
  expect_text out 'Spares read: 200.'

  # With one axle that has to stay, new wheelsets no longer match for nothing.
  sed 2,3s/830/860/ scrap > mostly_scrap
  expect_exit 0 timeout 5 "$PROGRAM" mostly_scrap --rules any_layout --spares spares
  expect_text out 'Wheelsets changed: 5. Metal cut: 6.00, of which 6.00 is for matching.'
done

# The same again with a flat on every spare, whose skims bring both its wheels to 850.
awk -F, '{ print $0 "," (NR == 1 ? "skim" : sprintf("%.2f", $3 - 850)) }' spares > flats
sed 2,3s/830/850/ scrap > mostly_scrap
expect_exit 0 timeout 5 "$PROGRAM" mostly_scrap --rules any_layout --spares flats
expect_text out 'Wheelsets changed: 5. Metal cut: 45.60, of which 0.00 is for matching.'
[ "$(grep -c '850.00  clears its tread' out)" = 10 ]

printf 'W200,L,860,0\nW200,R,860,0\n' >> spares
expect_exit 1 "$PROGRAM" scrap --rules any_layout --spares spares
expect_text err 'too many spares'
