#!/bin/sh
# Gives the built program real folders that it may not read. It must never call such a survey clean.
set -eu

# Root can read any folder. So as root, the program runs without the two capabilities that allow it.
restricted() {
  if [ "$(id -u)" != 0 ]; then
    "$@"
  else
    rights=-dac_override,-dac_read_search
    setpriv --bounding-set=$rights --inh-caps=$rights "$@"
  fi
}

here=$(pwd -P)
mkdir -p office/maps office/hr/pay nas/hr plots
touch office/maps/stand.gpkg office/hr/pay/2026.csv
ln -s ../office/hr/pay plots/pay
trap 'chmod 755 office/hr nas/hr' EXIT

chmod 000 office/hr
if ! restricted true || restricted ls office/hr 2> /dev/null; then
  echo "permissions can't keep a program out of a folder here" > "$SKIP_FILE"
  exit 0
fi

# Surveys one job, given its other fields and those of the list.
survey() {
  echo "{${2:-} \"jobs\": [{\"name\": \"a\", $1}]}" > jobs.json
  code=0
  restricted "$PROGRAM" jobs.json > out || code=$?
  json_code=0
  restricted "$PROGRAM" --json jobs.json > out.json || json_code=$?
}

give_up() {
  echo "$1, but got exit codes $code and $json_code for $(cat jobs.json)"
  cat out
  exit 1
}

expect_code() {
  [ "$code $json_code" = "$1 $1" ] || give_up "expected $1"
}

expect_gap() {
  expect_code 3
  sed -n '/^NOT SURVEYED/,$p' out | grep -qxF -- "  $1" || give_up "expected the gap '$1'"
  grep -qF 'The survey is incomplete' out || give_up "expected a warning"
  grep -qF -- "\"$1\"" out.json || give_up "expected the gap '$1' in the JSON"
}

office='"source": "office", "destination": "nas"'
plots='"source": "plots", "destination": "usb"'

# A locked folder is a gap wherever the survey meets it.
survey "$office"
expect_gap "$here/office/hr can't be read: access is denied"
survey "$plots" '"survey": ["office"],'
expect_gap "$here/office/hr can't be read: access is denied"
survey '"source": "office/hr/pay", "destination": "nas"'
expect_gap "job a: source office/hr/pay was left out: access is denied"
survey '"source": "plots", "destination": "office/hr/plots"'
expect_gap "job a: destination office/hr/plots was left out: access is denied"
survey "$plots" '"survey": ["office/hr/pay"],'
expect_gap "survey folder office/hr/pay was left out: access is denied"
survey "$plots, \"follow_source_links\": true"
expect_gap "job a: source: at pay, the link can't be followed: access is denied"

# No entry accepts a gap, and one that can't be followed adds none.
survey "$office" '"accept": [{"kind": "uncovered", "folder": "office", "why": "private"}],'
expect_gap "$here/office/hr can't be read: access is denied"
survey "$plots" '"accept": [{"kind": "uncovered", "folder": "office/hr/pay", "why": "private"}],'
expect_code 0
grep -qxF '  uncovered office/hr/pay: private' out || give_up "expected the entry as written"

# A locked folder is no gap behind a link that isn't followed. If excluded, it's just not covered.
survey "$plots"
expect_code 0
survey "$office, \"exclude\": [\"hr\"]"
expect_code 1

# A folder that can be listed but not entered hides what each name is.
chmod 444 office/hr
survey "$office"
expect_gap "$here/office/hr/pay can't be read: access is denied"
survey "$office, \"exclude\": [\"pay\"]"
expect_gap "$here/office/hr/pay can't be read: access is denied"

# One that can be entered but not listed hides nothing from a job that starts below it.
chmod 111 office/hr
survey '"source": "office/hr/pay", "destination": "usb"'
expect_code 0

# But it may hide the original of a file that nothing copies.
touch nas/hr/staff.csv
survey "$office" '"survey": ["nas"],'
expect_gap "no original can be looked for at $here/office/hr, since it can't be read"

chmod 755 office/hr
chmod 000 nas/hr
survey "$office"
expect_gap "$here/nas/hr can't be read: access is denied"

chmod 755 nas/hr
survey "$office"
expect_code 0
