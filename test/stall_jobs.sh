# The jobs that the scripts on stalls share: a big one, a small one and one that hangs.

submit_big() { "$PROGRAM" submit --method ccsd --size 50 -- "$PROGRAM" pretend steady --peak 280M --time 1s; }
submit_small() { "$PROGRAM" submit --method hf --size 10 -- "$PROGRAM" pretend steady --peak 10M --time 1s; }

# submit_hung OPTION...: it leaves its process number in the file `pid`.
submit_hung() {
  submit dft -- sh -c 'echo $$ > pid; exec "$0" pretend stall --peak 40M --time 200ms "$@"' "$PROGRAM" "$@"
}

# after_two_jobs FUNCTION: the daemon first learns the big and the small job, as jobs 1 and 2.
after_two_jobs() {
  wait_for says "$(submit_big)" 'ended: done'
  wait_for says "$(submit_small)" 'ended: done'
  "$1"
}
