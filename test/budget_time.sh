#!/bin/sh
# Checks that a budget doesn't slow a search. A .stet script would get a development build, whose
# times aren't a user's.
set -eu

folder=$(mktemp -d)
trap 'rm -rf "$folder"' EXIT
stet build measure/budget_time.stet -o "$folder/budget"
"$folder/budget"
