#!/usr/bin/env bash
# Checks the public's share on a built server whose size is set by its limit on open files.
set -eu

echo '{"taxa":[]}' > policy.json
echo 'rewi 2 abcdefghijklmnop' > tokens.txt
exec {output}< <(
  ulimit -n 512
  exec "$PROGRAM" --listen "127.0.0.1:$PORT" --policy policy.json --tokens tokens.txt
)
server=$!
trap 'kill $server' EXIT
read -r -t 60 -u "$output"

# Sends a request on new connections, which stay open, until one gets `full`.
connections=0
fill() {
  while ((connections < 512)); do
    exec {client}<> "/dev/tcp/127.0.0.1/$PORT"
    echo "$1" >&"$client"
    read -r -t 60 -u "$client" reply
    if [[ $reply == *'"code":"full"'* ]]; then return; fi
    ((++connections))
  done

  return 1
}

fill '{"type":"subscribe","id":"all"}'
public=$connections
fill '{"type":"sign_in","token":"abcdefghijklmnop"}'
echo "the public got $public of $connections connections"
((public > 0 && public == connections * 3 / 4))
