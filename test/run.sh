#!/bin/sh
# Tests the output and exit codes of the built program, $PROGRAM. It runs in an empty folder.
set -eu
examples=$(dirname "$0")/../examples

# Runs a command, saves what it prints in the files out and err, and checks its exit code.
expect_exit() {
  expected_code=$1
  shift
  code=0
  "$@" > out 2> err || code=$?
  if [ "$code" != "$expected_code" ]; then
    echo "$*: expected exit code $expected_code, but got $code: $(cat err)"
    exit 1
  fi
}

expect_text() {
  grep -qF -- "$2" "$1" || { echo "expected '$2' in $1, but got: $(cat "$1")"; exit 1; }
}

wait_for_text() {
  for _ in $(seq 300); do
    if grep -qF -- "$2" "$1"; then return; fi
    sleep 0.1
  done
  expect_text "$1" "$2"
}

expect_exit 0 "$PROGRAM" plan "$examples/day.json"
expect_text out 'Holding 300 kg of Hollow'

expect_exit 0 "$PROGRAM" rehearse "$examples/day.json" < "$examples/crew.txt"
diff "$examples/transcript.txt" out

expect_exit 2 "$PROGRAM" plan missing
expect_text err 'no such file or folder'

expect_exit 0 "$PROGRAM" --help
expect_text out usage

# A day on the real clock, with no shortest fermentation and plenty of water. Hollow was picked too
# long ago, so the day doesn't wait for it. The worker is killed partway through.
now=$(date -u +%Y-%m-%dT%H:%M:00Z)
sed -E -e 's/"(opens|picked)": "[^"]*"/"\1": "NOW"/' -e '/Hollow/s/NOW/2020-01-01T00:00:00Z/' \
  -e "s/NOW/$now/; s/16h/0m/; s/2000,/9000,/; s/1500/9000/" "$examples/day.json" > day.json
mkfifo crew
: > first
"$PROGRAM" run day.json today < crew > first &
worker=$!
exec 3> crew
echo 'pulped 1' >&3
wait_for_text first 'Then type: pulped 2'

expect_exit 2 "$PROGRAM" run day.json today < /dev/null
expect_text err 'another wetmill is using that folder'
expect_exit 0 "$PROGRAM" record today
expect_text out 'Record so far'

kill -9 "$worker"
wait "$worker" || true
printf '%s\n' 'washed 1' 'pulped 2' 'washed 2' 'pulped 3' 'washed 3' \
  'spread 1' 'spread 2' 'spread 3' > rest
expect_exit 0 "$PROGRAM" run day.json today < rest
expect_text out 'Still open since'
expect_text out 'Final record'
expect_text out 'Overlong fermentation: none'
expect_text out '300 kg not pulped: past the limit for pulping'

# A worker's folder is renamed, and a copy takes its name. Then its own is removed.
mkfifo moving_crew
: > moving
"$PROGRAM" run day.json named < moving_crew > moving 2> moving_err &
worker=$!
exec 4> moving_crew
wait_for_text moving 'Then type: pulped 1'
mv named moved
cp -R moved named
echo 'variety Creek, Java' > correction
expect_exit 3 "$PROGRAM" run day.json named < correction
cp named/state.json second_day

echo 'pulped 1' >&4
wait_for_text moving 'Then type: pulped 2'
expect_exit 0 "$PROGRAM" record moved
expect_text out 'in batch 2'

rm -r moved
echo 'pulped 2' >&4
exec 4>&-
code=0
wait "$worker" || code=$?
[ "$code" = 1 ]
expect_text moving_err 'wetmill: '
if grep 'Batch 2 was pulped' moving; then exit 1; fi
cmp named/state.json second_day

# The README's example of a real day starts pulping, whatever the date and the time zone.
mkdir tmp
ln -s "$PROGRAM" tmp/main
ln -s "$examples" examples
sed -n '/^    day=/,/^$/p' "$examples/../README.md" > example.sh
for zone in EAST-14 WEST+11; do
  expect_exit 3 env TZ="$zone" sh example.sh < /dev/null
  expect_text out 'PULP 400 kg of Ridge (Caturra) into T1'
done
