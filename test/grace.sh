#!/bin/sh
# A job may use its grace to copy its checkpoint to safety, as batch scripts do.
set -eu
. "$(dirname "$0")/helpers.sh"
serve --budget 400M --interval 50ms --grace 20s

cat > calculate <<'END'
#!/bin/sh
trap 'sh -c "echo first half; sleep 1; echo second half" > saved; exit' TERM
sleep 600 &
touch started
wait
END
chmod +x calculate

job=$(submit saver -- ./calculate)
wait_for test -e started
sleep 0.2
"$PROGRAM" cancel "$job"
wait_for says "$job" 'ended: canceled'
test "$(cat saved)" = "$(printf 'first half\nsecond half')"
