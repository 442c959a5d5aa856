#!/bin/sh
# A job's words mean what they'd mean to a shell, whatever its program is called.
set -eu
. "$(dirname "$0")/helpers.sh"
serve --budget 400M --interval 50ms
mkdir bin
PATH=$PWD/bin:$PATH

# runs WORD...: the job has to print what `expected` holds.
runs() {
  job=$(submit "method$((count += 1))" -- "$@")
  wait_for says "$job" 'has ended'
  test "$(cat "state/logs/$job.log")" = "$expected" || { echo "wrong: $*"; exit 1; }
}

count=0
for name in plain 'a b' - -i -- --help = a=b =b 'a-b=c' 1=2; do
  printf '#!/bin/sh\nprintf "%%s|" "${0##*/}" "${THREADS-unset}" "$@"\n' > "bin/$name"
  chmod +x "bin/$name"
  for program in "$name" "./bin/$name" "$PWD/bin/$name"; do
    if [ "$program" = a=b ]; then continue; fi  # To a shell, that sets a variable.
    expected="$name|unset|echo|x=y|-n|" runs "$program" echo x=y -n
    expected="$name|a/4|echo|" runs THREADS=a/4 "$program" echo
  done
done
