#!/bin/sh
# Runs the built program, $PROGRAM, as real stations with a real batch command.
set -eu
umask 002  # As for stations that are different users.

fail() { echo "$*"; exit 1; }

# Waits up to 30 s for a command to succeed.
await() {
  for _ in $(seq 600); do
    if "$@" > /dev/null 2>&1; then return; fi
    sleep 0.05
  done
  fail "gave up waiting for: $*"
}

# Starts a station in a session of its own, sets $station, and waits until its load is posted.
post() {
  ticket=$1 kg=$2
  shift 2
  setsid "$PROGRAM" "the mill" post "$ticket" --grower 'Fatima Z' --kg "$kg" --variety Picholine \
    --press ./press "$@" > "$ticket.receipt" 2> "$ticket.log" &
  station=$!
  stations="$stations $station"
  await grep -q olives: "$ticket.log"
}

expect_share() {
  await test -s "$1.receipt"
  grep -qx "share   $2 L" "$1.receipt" || fail "$1 should get $2 L: $(cat "$1.receipt" "$1.log")"
}

stations=
trap '[ $? = 0 ] || kill -9 $stations 2> /dev/null' EXIT

# This command presses until `finish NUMBER LINE` is called, and then runs that line.
cat > press <<'END'
#!/bin/sh
set -e
{ echo "$BATCH_KG $BATCH_VARIETY $BATCH_ORGANIC"; cat; } >> "run-$BATCH_NUMBER"
for _ in $(seq 600); do [ -e "end-$BATCH_NUMBER" ] || sleep 0.05; done
. "./end-$BATCH_NUMBER"
END
chmod +x press
finish() { echo "$2" > next; mv next "end-$1"; }

"$PROGRAM" "the mill" init --capacity 1000

# A full batch: the command is told about it, and both stations get receipts.
finish 1 'echo oil 171.2'
post a 250.5 --within 1h
post b 700 --within 1h
expect_share a 45.119
expect_share b 126.081
printf '950.500 picholine no\na\t250.500\tFatima Z\nb\t700.000\tFatima Z\n' | diff - run-1

# A deadline, and a command whose report comes from a process that it leaves behind.
finish 2 '(sleep 1.5; echo oil 20) &'
post c 100 --within 2s --organic
expect_share c 20.000
grep -qx '100.000 picholine yes' run-2

# The organizer's whole process group is killed during the pressing.
post d 600 --within 1h
post e 400 --within 1h
await test -s run-3
kill -9 -$station
sleep 1.5  # The other waiter looks at the batch in this time, and has to leave it alone.
finish 3 'echo oil 200'
expect_share d 120.000
"$PROGRAM" "the mill" wait e --press ./press > e.receipt
expect_share e 80.000
[ "$(grep -c picholine run-3)" = 1 ] || fail "batch 3 was pressed twice"

# The command dies halfway through its report. The retry's report has to be read by itself.
finish 4 'printf "oil 1"; kill -9 $$'
post f 1000 --within 1h
await grep -q 'batch 4 is stuck' f.log
finish 4 'echo oil 180'
"$PROGRAM" "the mill" retry 4
expect_share f 180.000

# The organizer is suspended during the pressing, which holds up nobody else's receipt.
post g 500 --within 99999999h
post h 500 --within 1h
await test -s run-5
kill -STOP $station
finish 5 'echo oil 0.001'
await test -s g.receipt
kill -CONT $station
expect_share g 0.001
expect_share h 0.000

# The command closes its output and lingers, which doesn't hold up its organizer's receipt.
finish 6 'echo oil 150; exec > /dev/null; for _ in $(seq 1200); do [ -e rinsed ] || sleep 0.05; done
touch exited'
post i 1000 --within 1h
expect_share i 150.000
[ ! -e exited ] || fail "the receipt waited for the command to exit"
touch rinsed
await test -e exited

# The launcher is slow to start the command, and stays in charge, so the other waiter starts none.
mkdir "the mill/batches/7"
exec 9> "the mill/batches/7/output"
flock 9
finish 7 'echo oil 100'
post k 600 --within 1h
post l 400 --within 1h
sleep 1.5
flock -u 9
expect_share k 60.000
if grep organizing k.log; then fail "batch 7 had two launchers"; fi

# The command also reaches its output by name, and what it prints next mustn't land on the report.
finish 8 'echo start; echo oil 171.2 > /dev/stdout; echo'
post m 1000 --within 1h
expect_share m 171.200

finish 9 'echo grinding; echo oil 171.2 >> /dev/stdout; echo rinsing'
post n 1000 --within 1h
expect_share n 171.200
printf 'grinding\noil 171.2\nrinsing\n' | diff - "the mill/batches/9/output"

# The command can't be run after all, so the miller presses by hand.
echo 'not a program' > press
post j 1000 --within 1h
await grep -q 'batch 10 is stuck' j.log
grep -q "can't run ./press" "the mill/batches/10/errors"
"$PROGRAM" "the mill" record 10 175
expect_share j 175.000

# Any station or the miller may have to go on from here, so nothing is closed to their group.
post o 100 --within 1h
"$PROGRAM" "the mill" withdraw o
await grep -q withdrawn o.log
closed=$(find "the mill" -type f ! -perm 664 -o -type d ! -perm -775)
[ -z "$closed" ] || fail "other users can't use: $closed"
