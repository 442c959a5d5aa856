# Shared by the scripts whose cases mostly wait, and so run side by side.
. "$(dirname "$0")/helpers.sh"
interval=100ms
cases=

submit_big() { "$PROGRAM" submit --method ccsd --size 50 -- "$PROGRAM" pretend steady --peak 280M --time 1s; }
submit_small() { "$PROGRAM" submit --method hf --size 10 -- "$PROGRAM" pretend steady --peak 10M --time 1s; }

# submit_hung OPTION...: it leaves its process number in the file `pid`.
submit_hung() {
  submit dft -- sh -c 'echo $$ > pid; exec "$0" pretend stall --peak 40M --time 200ms "$@"' "$PROGRAM" "$@"
}

serve() {
  start_daemon --budget 400M --stall-after 3s --patience "${patience:-2s}" --grace "${grace:-1s}"
}

# run_fresh_case FUNCTION ARGUMENT...: runs it in a folder of its own, on a new daemon.
run_fresh_case() {
  name=$(echo "$*" | tr ' ' -)
  (
    mkdir "$name" && cp after "$name" && cd "$name"
    serve
    "$@"
  ) > "$name.log" 2>&1 &
  cases="$cases $name:$!"
}

# run_case FUNCTION: the same, on a daemon that has done jobs 1 and 2.
run_case() { run_fresh_case after_two_jobs "$1"; }

after_two_jobs() {
  wait_for says "$(submit_big)" 'ended: done'
  wait_for says "$(submit_small)" 'ended: done'
  "$1"
}

wait_for_cases() {
  code=0
  for each in $cases; do
    if ! wait "${each#*:}"; then
      echo "failed: ${each%:*}"
      cat "${each%:*}.log"
      code=1
    fi
  done
  exit $code
}

# listed_as JOB STATE
listed_as() { "$PROGRAM" status | grep -q "^$1 .*  $2\$"; }

# is_done_unstalled JOB: for wait_for. It ends the case if the job is shown as stalled.
is_done_unstalled() {
  if says "$1" stalled || listed_as "$1" stalled; then echo "job $1 is shown as stalled"; exit 1; fi
  says "$1" 'ended: done'
}

# logged_in_order LINE LINE: the daemon logged both, once each and in this order.
logged_in_order() {
  test "$(grep -o -e "$1" -e "$2" daemon.log | tr '\n' '|')" = "$1|$2|"
}
