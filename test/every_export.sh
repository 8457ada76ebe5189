#!/bin/sh
# Fails if an export has no case in src/every_call.stet, since the proofs of privacy would leave it out.
set -eu
cd "$(dirname "$0")/../src"

# The account routes are only tested. photos.add has a case for the change that it returns.
left_out="account.is_staff account.is_admin account.join account.sign_in account.change_password
  people.list people.invite people.withdraw people.set_role people.set_disabled
  reset.send_link reset.set_password photos.add"

exports=$(grep -Eo '^export (query|mutation) [a-z0-9_]+' -- *.stet | sed 's/stet:export [a-z]* //')
test -n "$exports"

for name in $exports; do
  if echo "$left_out" | grep -qwF "$name" || grep -qF "$name(" every_call.stet; then continue; fi
  echo "$name needs a case in src/every_call.stet" >&2
  exit 1
done
