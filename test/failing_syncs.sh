#!/bin/bash
# Has strace fail the built server's syncs of its folder, and not of its files, which a scene can't.
# A keep or an erase that's then refused mustn't be there after a stop or a kill.
set -eu
trap 'kill $(jobs -p) 2>/dev/null || true' EXIT

die() { echo "$1" >&2; cat log >&2; exit 1; }

if ! strace -o /dev/null true 2>/dev/null; then
  echo "strace is missing, or may not trace" > "$SKIP_FILE"
  exit 0
fi

await() {  # FILE TEXT
  for _ in $(seq 600); do grep -q "$2" "$1" && return; sleep 0.1; done
  die "$1 never had: $2"
}

# Any arguments are a command to run it under. With strace's -D, it's still this shell's child.
start() {
  : > out
  "$@" "$PROGRAM" --listen "127.0.0.1:$PORT" --beat 10ms --data data > out 2> log &
  server=$!
  await out listening
  exec 3<> "/dev/tcp/127.0.0.1/$PORT"
  say $'chart off\nplay ann' 'Try `juggle 3`'
}

say() {  # LINE REPLY
  echo "$1" >&3
  while read -r -t 60 heard <&3; do [[ $heard == *"$2"* ]] && return; done
  die "never heard: $2"
}

stop() {  # SIGNAL EXIT_CODE
  kill "-$1" "$server"
  code=0
  wait "$server" 2> /dev/null || code=$?
  [[ $code == "$2" ]] || die "SIG$1 gave $code"
}

start
say 'juggle 3' 'Patterns seen'
say 'keep Three' '* ann keeps Three: 3'
stop TERM 0

trials=('531 TERM erase Three' '441 TERM keep Two' '423 KILL erase Three' '51 KILL keep Two')
for trial in "${trials[@]}"; do
  read -r pattern signal line <<< "$trial"
  start strace -D -f -o /dev/null -P "$PWD/data" -e trace=fsync -e inject=fsync:error=EIO
  say "juggle $pattern" 'Patterns seen'
  say "$line" "Refused: the book couldn't be saved, so it stays as it was."
  if [[ $signal == TERM ]]; then
    sleep 3
    stop TERM 1
    grep -q '^error: .*book' log || die "the stop's error doesn't name the book"
  else
    stop KILL 137
  fi

  start
  say 'book Three' 'Three: 1 arm, 3 boats, kept by ann'
  say 'book Two' 'Refused: the book has no Two.'
  stop TERM 0
done
