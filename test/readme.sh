#!/bin/sh
# Surveys the example office, and checks that the report ends as README.md shows.
set -eu

project=$(dirname "$0")/..
here=$(pwd -P)
"$project/example/make-office.sh" forestry

code=0
"$PROGRAM" forestry/jobs.json > report || code=$?
[ "$code" = 1 ]

sed -n '/^    LOOPS THAT/,/^    4 jobs/{s/^    //;p;}' "$project/README.md" > shown
[ -s shown ]
sed -n "/^LOOPS THAT/,\${s|$here/|/tmp/|;p;}" report | diff shown -
