#!/bin/sh
# Tests the output and exit codes of the built program, $PROGRAM. It runs in an empty folder.
set -eu

# Runs a command, saves what it prints in the files out and err, and checks its exit code.
expect_exit() {
  expected_code=$1
  shift
  code=0
  "$@" > out 2> err || code=$?
  if [ "$code" != "$expected_code" ]; then
    echo "$*: expected exit code $expected_code, but got $code: $(cat err)"
    exit 1
  fi
}

expect_text() {
  grep -qF -- "$2" "$1" || { echo "expected '$2' in $1, but got: $(cat "$1")"; exit 1; }
}

here=$(pwd -P)
echo '{"jobs": []}' > empty.json
expect_exit 0 "$PROGRAM" empty.json

# Links hide a loop and a second writer. Nothing is made, changed or copied.
mkdir -p site/maps/in site/plots site/nas
touch site/maps/stand.gpkg site/plots/plot.csv
ln -s maps/in site/tablets
ln -s "$here/site/nas" site/backup
cat > site/jobs.json <<'JOBS'
{"jobs": [{"name": "maps", "source": "maps", "destination": "nas/new"},
          {"name": "plots", "source": "plots/../plots/", "destination": "backup/new"},
          {"name": "back", "source": "backup/new", "destination": "tablets"}]}
JOBS
ls -lR --full-time site > before
expect_exit 1 "$PROGRAM" site/jobs.json
ls -lR --full-time site | diff before -
expect_text out "$here/site/tablets is a link to maps/in"
expect_text out "$here/site/plots/sample.txt -> $here/site/nas/new/sample.txt  [plots]"
expect_text out "-> $here/site/maps/in/sample.txt  [back]"
expect_text out '3 jobs: 1 loop, 1 shared destination'

# However the list is passed, its paths start at the folder that really holds it. If none does, they
# start at the current folder. A shell may pass a here-document as a file that's already removed.
mv out report
expect_report() {
  expect_exit 1 sh -c "$1"
  diff report out
}

ln -s site/jobs.json linked.json
mkfifo fifo
expect_report '"$PROGRAM" linked.json'
expect_report '"$PROGRAM" site/tablets/../../jobs.json'
expect_report '"$PROGRAM" /dev/stdin < site/jobs.json'
expect_report 'cd site && cat jobs.json | "$PROGRAM" /dev/stdin'
expect_report 'cd site; timeout 60 cp jobs.json ../fifo & "$PROGRAM" ../fifo'
expect_report 'cp site/jobs.json old && exec < old && rm old && cd site && "$PROGRAM" /dev/stdin'
expect_report 'mkdir gone && cp site/jobs.json gone && exec 3< gone/jobs.json && rm -r gone &&
  cd site && "$PROGRAM" /dev/fd/3'

# Nothing can be made through a broken link, until another job makes the folder that it leads to.
mkdir -p renamed/office/permits renamed/maps renamed/nas/daily
touch renamed/office/permits/felling.pdf
ln -s nas/nightly renamed/backup
permits='{"name": "permits", "source": "office/permits", "destination": "backup/permits"}'
maps='{"name": "maps", "source": "maps", "destination": "nas/nightly/maps"}'
expect_exit 1 mkdir -p renamed/backup/permits
echo "{\"jobs\": [$permits]}" > renamed/jobs.json
expect_exit 1 "$PROGRAM" renamed/jobs.json
expect_text out "job permits: its destination is behind the broken link $here/renamed/backup"
expect_text out "to   $here/renamed/nas/nightly/permits (doesn't exist yet)"
expect_text out '1 not covered'
echo "{\"jobs\": [$permits, $maps]}" > renamed/jobs.json
expect_exit 0 "$PROGRAM" renamed/jobs.json

# Nor can anything be made through a broken link below a destination.
mkdir -p unplugged/office/maps unplugged/nas
ln -s ../usb/maps unplugged/nas/maps
cat > unplugged/jobs.json <<'JOBS'
{"jobs": [{"name": "night", "source": "office", "destination": "nas", "follow_destination_links": true},
          {"name": "week", "source": "usb/maps", "destination": "vault"}]}
JOBS
expect_exit 3 "$PROGRAM" unplugged/jobs.json
expect_text out 'NOT SURVEYED (1)'
expect_text out "job night: it would replace the broken link $here/unplugged/nas/maps with a folder"
expect_text out "job week: its source $here/unplugged/usb/maps doesn't exist"

# A link to a file is an original only for a job that follows links. A folder never is.
mkdir -p upload/tablets upload/office
touch upload/tablets/plot.csv upload/office/plot.csv upload/office/permit.pdf upload/elsewhere.pdf
expect_upload() {
  upload='"name": "upload", "source": "tablets", "destination": "office", "follow_source_links"'
  echo "{\"survey\": [\"office\"], \"jobs\": [{$upload: $1}]}" > upload/jobs.json
  expect_exit "$2" "$PROGRAM" upload/jobs.json
  if [ "$2" = 1 ]; then expect_text out "    $here/upload/office/permit.pdf"; fi
}

ln -s ../elsewhere.pdf upload/tablets/permit.pdf
expect_upload false 1
expect_upload true 0
rm upload/tablets/permit.pdf
mkdir upload/tablets/permit.pdf
expect_upload false 1
expect_upload true 1

# A name can't add a line to the report, and needn't be UTF-8.
mkdir -p odd/kept "odd/$(printf 'a\nb')" "odd/$(printf 'For\352t')/x"
touch "odd/$(printf 'For\352t')/x/file"
ln -s "odd/$(printf 'For\352t')/x" latin
echo '{"survey": ["odd"], "jobs": [{"name": "a", "source": "latin", "destination": "copy"}]}' > odd.json
expect_exit 1 "$PROGRAM" odd.json
expect_text out "$here"'/odd/a\x0ab (0 files in 1 folder)'
expect_text out "from $here"'/odd/For\xeat/x'

# A loop that has run until its paths are too long is found, and the rest is a gap.
name=$(printf '%0200d' 0)
nest=$name/$name/$name/$name/$name/$name/$name/$name/$name/$name/$name
mkdir -p "deep/$nest" "deeper/$nest"
mv "deeper/$name" "deep/$nest/"
echo "{\"jobs\": [{\"name\": \"a\", \"source\": \"deep\", \"destination\": \"deep/$name\"}]}" > deep.json
expect_exit 3 "$PROGRAM" deep.json
expect_text out '1 job: 1 loop'
expect_text out "can't be read"
rm -r deep

expect_exit 2 "$PROGRAM" missing
expect_text err 'no such file or folder'

expect_exit 0 "$PROGRAM" --help
expect_text out usage
