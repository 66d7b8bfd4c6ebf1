#!/bin/bash
# Checks on the built server that an accepted change survives a kill, and that SIGTERM stops it.
# The test runner sets PROGRAM and PORT.
set -e
trap 'kill "$pid" 2> /dev/null || true' EXIT

# Starts the server, and connects to it as file descriptor 3.
start_server() {
  TOKENS=ann:0123456789abcdef "$PROGRAM" --listen "127.0.0.1:$PORT" > ready &
  pid=$!
  read -r -t 30 _ <&4
  exec 3<> "/dev/tcp/127.0.0.1/$PORT"
  send '{"type":"hello","token":"0123456789abcdef"}'
  expect '"ok"'
}

send() { printf '%s\n' "$1" >&3; }

# Fails unless the next message contains $1.
expect() {
  read -r -t 30 message <&3 || message='nothing'
  [[ $message == *"$1"* ]] || { echo "expected $1, but got $message"; exit 1; }
}

add_invoice() {
  send '{"type":"add","client":"acme","documents":[{"id":"A","customer":"Globex","date":"2027-01-04","cents":'"$1"'}]}'
}

mkfifo ready
exec 4<> ready

start_server
add_invoice 100
expect '"ok"'

kill -9 "$pid"
wait "$pid" 2> /dev/null || true
start_server
add_invoice 101
expect '"conflict"'

kill "$pid"
wait "$pid"
