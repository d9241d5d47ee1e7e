const expansion_message = "variables and wildcards aren't expanded, so write the whole path"

fn refusal(list: Str) -> Text {
  _ = JobList.parse(list) catch e { return e.message }
  "accepted"
}

fn job_refusal(fields: Str) -> Text { refusal(`{"jobs": [{"name": "maps", ` + fields + `}]}`) }

test "reads every field" {
  list = JobList.parse(`
    {"survey": ["/srv"], "jobs": [
      {"name": "a", "source": "x", "destination": "./y:z", "exclude": ["*.tmp"],
       "follow_source_links": true, "removable_source": true},
      {"name": "b", "source": "y", "destination": "z", "follow_destination_links": true}]}
    `)
  expect list.expected == ["/srv"]
  expect list.jobs.map(job => (job.name, job.source, job.destination, job.exclusions.size))
    == [("a", "x", "./y:z", 1), ("b", "y", "z", 0)]
  expect list.jobs.map(job => (job.follows_source_links, job.follows_destination_links))
    == [(true, false), (false, true)]
  expect list.jobs.map(job => job.has_removable_source) == [true, false]
}

test "a flag that's neither true nor false is refused" {
  flag = each("removable_source", "follow_source_links", "follow_destination_links")
  value = each(`"yes"`, `"true"`, "1", "null")
  expect job_refusal(`"source": "a", "destination": "b", ` + "\"{flag}\": {value}").contains(flag)
}

test "a misspelled or missing field is refused" {
  expect job_refusal(`"source": "a", "destination": "b", "excludes": []`).contains("excludes")
  expect job_refusal(`"source": "a"`).contains("destination")
}

test "a mistake in the JSON is given with its line" {
  expect refusal("\{\"jobs\": [\n\n,]}").starts_with("line 3: ")
}

test "a path that isn't plainly local is refused" {
  expect job_refusal(`"source": "", "destination": "b"`) == `job maps: "": a path can't be empty`
  expect job_refusal(`"source": "a", "destination": "nas:/b"`).contains("only local folders")
  expect job_refusal(`"source": "~/a", "destination": "b"`).contains("isn't expanded")
  expect refusal(`{"jobs": [], "survey": ["a\u0000"]}`)
    == `survey: "a\x00": a path can't have a zero byte in it`
}

test "only two backslashes at its start make a path a share" {
  (path, ending) = each(
    (`\\`, "begin with ./"),
    (`\\nas/backup`, "begin with ./"),
    (`\\nas\c$\maps`, "begin with ./"),
    (`\\nas\$USER`, expansion_message),
    (`\nas\backup`, "accepted"),
    (`./\\nas\backup`, "accepted"),
    ("//nas/backup", "accepted"),
  )

  quoted = json.encode(path)
  expect job_refusal(`"destination": "b", "source": ` + quoted).ends_with(ending)
  expect refusal(list_with_entry(`{"kind": "uncovered", "why": "x", "folder": ` + quoted + "}"))
    .ends_with(ending)
}

test "a path is refused for just the characters that a shell would expand, wherever they are" {
  variable_starts = "abcdefghijklmnopqrstuvwxyzABCDEFGHIJKLMNOPQRSTUVWXYZ_\{("
  (before, after) = each(("./", ""), ("/a$/$", "/b"), (`/a\`, "$"))
  for char in List.filled_by(127, n => "{Char(u8(n + 1))}") + [Text("é")] {
    for middle in [char, "${char}"] {
      path = "{before}{middle}{after}"
      expands = path.contains("*")
        or path.contains("`")
        or variable_starts.char_list().any(start => path.contains("${start}"))
      quoted = json.encode(path)
      for answer in [
        job_refusal(`"destination": "b", "source": ` + quoted),
        job_refusal(`"source": "a", "destination": ` + quoted),
        refusal(`{"jobs": [], "survey": ["a", ` + quoted + "]}"),
      ] {
        expect answer.ends_with(if expands { expansion_message } else { "accepted" })
      }
    }
  }
}

test "a variable is named as the mistake, whatever else is in the path" {
  path = each("~/$USER", `${HOME:-x}/backup`, "$(date +%H:%M)")
  expect job_refusal(`"source": "a", "destination": "` + path + `"`).ends_with(expansion_message)
}

test "a bad exclusion is named" {
  expect job_refusal(`"source": "a", "destination": "b", "exclude": ["a**"]`)
    == `job maps: exclusion "a**": ** has to stand alone between slashes`
}

test "each job needs a name of its own" {
  job = `{"name": "a", "source": "x", "destination": "y"}`
  expect refusal(`{"jobs": [` + job + "," + job + "]}") == "two jobs are named a"
  expect refusal(`{"jobs": [` + job.replace(`"a"`, `" "`) + "]}") == "a job's name can't be blank"
}

// The entry comes second, in a list with the jobs a and b.
fn list_with_entry(entry: Str) -> Text {
  `
    {"jobs": [{"name": "a", "source": "x", "destination": "z"},
              {"name": "b", "source": "y", "destination": "z"}],
     "accept": [{"kind": "uncovered", "folder": "x", "why": "first"}, ENTRY]}
    `.replace("ENTRY", entry)
}

fn entry_with(fields: Str) -> Text { `{"folder": "x", "why": "meant", ` + fields + "}" }

test "reads each kind of entry" {
  (fields, terms) = each(
    (`"kind": "repeated", "times": 2`, Terms.repeated(2, none)),
    (`"kind": "repeated", "times": 9, "jobs": ["b"]`, Terms.repeated(9, [1])),
    (`"kind": "shared", "jobs": ["b", "a", "b"]`, Terms.shared([1, 0])),
    (`"kind": "uncovered"`, Terms.uncovered(none)),
    (`"kind": "uncovered", "match": ["old/"]`, Terms.uncovered([Pattern.parse("old/")])),
  )

  expect JobList.parse(list_with_entry(entry_with(fields))).entries[1]
    == Entry { folder: "x", terms, why: "meant" }
}

test "an entry with the wrong terms is refused, by its number" {
  (fields, message) = each(
    (`"kind": "loop"`, `kind "loop" isn't repeated, shared or uncovered`),
    (`"kind": "repeated"`, "times is needed"),
    (`"kind": "repeated", "times": 1`, "times has to be at least 2"),
    (`"kind": "repeated", "times": -2`, "times has to be at least 2"),
    (`"kind": "repeated", "times": 2, "jobs": []`, "jobs can't be empty"),
    (`"kind": "repeated", "times": 2, "jobs": ["a", "A\n"]`, `jobs: no job is named "A\x0a"`),
    (`"kind": "repeated", "times": 2, "match": ["x"]`, `the kind repeated has no field "match"`),
    (`"kind": "shared"`, "jobs is needed"),
    (`"kind": "shared", "jobs": []`, "jobs can't be empty"),
    (`"kind": "shared", "jobs": ["a"]`, "jobs has to name two different jobs"),
    (`"kind": "shared", "jobs": ["a", "a"]`, "jobs has to name two different jobs"),
    (`"kind": "shared", "jobs": ["a", "b", "c"]`, `jobs: no job is named "c"`),
    (`"kind": "shared", "jobs": ["a", "b"], "times": 2`, `the kind shared has no field "times"`),
    (`"kind": "shared", "jobs": ["a", "b"], "match": []`, `the kind shared has no field "match"`),
    (`"kind": "uncovered", "times": 2`, `the kind uncovered has no field "times"`),
    (`"kind": "uncovered", "jobs": ["a"]`, `the kind uncovered has no field "jobs"`),
    (`"kind": "uncovered", "match": []`, "match can't be empty"),
    (`"kind": "uncovered", "match": ["x", "/"]`, `match "/": it names nothing`),
  )

  expect refusal(list_with_entry(entry_with(fields))) == "accept entry 2: {message}"
}

test "any other mistake in an entry is given with its number and its field" {
  (entry, field) = each(
    (`{"folder": "x", "why": "meant"}`, "kind"),
    (`{"kind": "uncovered", "why": "meant"}`, "folder"),
    (`{"kind": "uncovered", "folder": "x"}`, "why"),
    (`{"kind": "uncovered", "folder": "x", "why": " \t"}`, "why"),
    (`{"kind": "uncovered", "folder": "", "why": "meant"}`, "folder"),
    (`{"kind": "uncovered", "folder": "$HOME", "why": "meant"}`, "folder"),
    (`{"kind": "uncovered", "folder": "nas:/x", "why": "meant"}`, "folder"),
    (`{"kind": "uncovered", "folder": "x", "why": "meant", "matches": ["a"]}`, "matches"),
    (`{"kind": "uncovered", "folder": "x", "why": "meant", "patterns": ["a"]}`, "patterns"),
    (`{"kind": "uncovered", "folder": "x", "why": "meant", "match": null}`, "match"),
    (`{"kind": "uncovered", "folder": "x", "why": "meant", "match": "a"}`, "match"),
    (`{"kind": "repeated", "folder": "x", "why": "meant", "times": 2.5}`, "times"),
    (`{"kind": "repeated", "folder": "x", "why": "meant", "times": 2, "jobs": null}`, "jobs"),
    (`"x"`, "object"),
  )

  message = refusal(list_with_entry(entry))
  expect message.starts_with("accept entry 2: ") and message.contains(field)
}
