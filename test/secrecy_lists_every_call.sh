#!/bin/sh
# Fails if src/secrecy.stet leaves out a query or a mutation. Any code can compare a wish list with
# a guess, without opening it, and only those proofs would notice.
cd "$(dirname "$0")/../src" || exit

# The proofs can't make these calls, which take a session in place of the State.
sign_in="account.join account.sign_in account.change_password reset.send_link reset.set_password"

calls=$(grep -oE '^export (query|mutation) [a-z0-9_]+' -- *.stet | sed 's/stet:.* //')
[ -n "$calls" ] || { echo "found no exports"; exit 1; }

for call in $calls; do
  case " $sign_in " in *" $call "*) continue ;; esac
  grep -qF " $call(" secrecy.stet || { echo "add $call to src/secrecy.stet"; exit 1; }
done
