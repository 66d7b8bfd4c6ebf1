#!/bin/bash
# Checks on the built server that a confirmation survives a kill, and that SIGTERM stops it.
# The test runner sets PROGRAM and PORT.
set -e
trap 'kill "$pid" 2> /dev/null || true' EXIT

# Starts the server, and connects to it as file descriptor 3.
start_server() {
  TOKENS=ann:0123456789abcdef "$PROGRAM" --listen "127.0.0.1:$PORT" > ready &
  pid=$!
  read -r -t 30 _ <&4
  exec 3<> "/dev/tcp/127.0.0.1/$PORT"
  send '{"type":"hello","token":"0123456789abcdef"}'
  expect ok
}

send() { printf '%s\n' "$1" >&3; }

# Reads a message for each argument, and fails unless it has that word in quotes.
expect() {
  for word in "$@"; do
    read -r -t 30 message <&3 || message='nothing'
    [[ $message == *"\"$word\""* ]] || { echo "expected $word, but got $message"; exit 1; }
  done
}

search() {
  send '{"type":"search","client":"acme","payment":{"id":"'"$1"'","date":"2027-02-01","cents":100}}'
}

mkfifo ready
exec 4<> ready

start_server
send '{"type":"add","client":"acme","documents":[{"id":"A","customer":"Globex","date":"2027-01-04","cents":100}]}'
expect ok
search P
expect ok suggestion unique
send '{"type":"confirm","client":"acme","payment_id":"P","documents":["A"]}'
expect settled ok

kill -9 "$pid"
wait "$pid" 2> /dev/null || true
start_server
search P
expect settled ok
search Q
expect ok no_match

kill "$pid"
wait "$pid"
