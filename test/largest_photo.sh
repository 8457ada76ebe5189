#!/bin/sh
# Sends the built server the largest photo that it takes and reads it back. One more byte is refused.
set -eu
cd "$(mktemp -d)"
ADMIN_EMAIL=host@example.com ADMIN_PASSWORD=a-long-password DATA=data "$PROGRAM" >log 2>&1 &
server=$!
trap 'kill $server; wait $server || true; rm -rf "$PWD"' EXIT

call() {
  path=$1
  shift
  curl -sS -b cookies -c cookies -H "Idempotency-Key: $(date +%s%N)" "$URL$path" "$@"
}

# Uploads a JPEG of this many bytes, nearly all of them pixels, and prints the reply's status.
upload() {
  {
    printf '\377\330\377\300\000\013\010\023\210\023\210\001\001\021\000' # It's 5,000 by 5,000.
    printf '\377\332\000\002'
    head -c $(($1 - 21)) /dev/zero
    printf '\377\331'
  } >sent.jpg
  call /_calls/photos/add -o reply -w '%{http_code}' \
    -F "arguments={\"room_id\":\"$room\",\"photo\":1}" -F photo=@sent.jpg
}

curl -fs --retry 30 --retry-connrefused --retry-delay 1 -o reply "$URL/healthz"
call /_calls/account/sign_in -f -o reply \
  --json '{"email": "host@example.com", "password": "a-long-password"}'
room=$(call /_calls/hosting/add -f --json '{"written": {
  "details": {"title": "Attic", "neighborhood": "Riverside", "rent": 800,
    "available_from": "2027-04-01", "description": "It has a big window."},
  "lifestyle": {"answers": ["cats", "no_smoking", "rare_guests", "quiet_by_ten"], "dealbreakers": []},
  "address": "14 Alder Road", "phone": "555-0199"}}' | tr -d '"')

test "$(upload 8000000)" = 200
photo=$(call /_calls/hosting/mine -f --json '{}' | sed 's/.*"photo_ids":\["\([^"]*\)".*/\1/')
call "/photos/$room/$photo" -f -o received.jpg
cmp sent.jpg received.jpg

test "$(upload 8000001)" = 400
grep -q "That file is too large." reply
