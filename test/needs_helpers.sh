# Shared by the scripts on what a job says that it needs.
. "$(dirname "$0")/stall_helpers.sh"
unset OMP_NUM_THREADS
options='--cores 4'

serve() {
  start_daemon --budget 400M --stall-after 3s --patience "${patience:-2s}" --grace 1s $options
}

# submit_light ARGUMENT...
submit_light() { submit light --memory 20M "$@"; }

# submit_until FILE OPTION...: the job counts as working until the file appears, but keeps no core
# busy.
submit_until() {
  file=$1
  shift
  submit_light "$@" -- ./after "$file" true
}

# is_refused REASON OPTION...
is_refused() {
  reason=$1
  shift
  fails submit refused "$@" -- true 2> refusal
  grep -e "$reason" refusal
  test "$("$PROGRAM" status | wc -l)" = 2
}

# serve_refuses OPTION VALUE
serve_refuses() {
  fails timeout 10 "$PROGRAM" --dir other serve --budget 400M "$@" 2> refusal
  grep -e "$1" refusal
}
