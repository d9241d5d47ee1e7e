const expansion_message = "variables and wildcards aren't expanded, so write the whole path"

fn refusal(list: Str) -> Text {
  _ = JobList.parse(list) catch e { return e.message }
  "accepted"
}

fn job_refusal(fields: Str) -> Text { refusal(`{"jobs": [{"name": "maps", ` + fields + `}]}`) }

test "reads every field" {
  list = JobList.parse(`
    {"survey": ["/srv"], "jobs": [
      {"name": "a", "source": "x", "destination": "./y:z", "exclude": ["*.tmp"],
       "follow_source_links": true},
      {"name": "b", "source": "y", "destination": "z", "follow_destination_links": true}]}
    `)
  expect list.expected == ["/srv"]
  expect list.jobs.map(job => (job.name, job.source, job.destination, job.exclusions.size))
    == [("a", "x", "./y:z", 1), ("b", "y", "z", 0)]
  expect list.jobs.map(job => (job.follows_source_links, job.follows_destination_links))
    == [(true, false), (false, true)]
}

test "a misspelled or missing field is refused" {
  expect job_refusal(`"source": "a", "destination": "b", "excludes": []`).contains("excludes")
  expect job_refusal(`"source": "a"`).contains("destination")
}

test "a mistake in the JSON is given with its line" {
  expect refusal("\{\"jobs\": [\n\n,]}").starts_with("line 3: ")
}

test "a path that isn't plainly local is refused" {
  expect job_refusal(`"source": "", "destination": "b"`) == `job maps: "": a path can't be empty`
  expect job_refusal(`"source": "a", "destination": "nas:/b"`).contains("only local folders")
  expect job_refusal(`"source": "~/a", "destination": "b"`).contains("isn't expanded")
  expect refusal(`{"jobs": [], "survey": ["a\u0000"]}`)
    == `survey: "a\x00": a path can't have a zero byte in it`
}

test "a path is refused for just the characters that a shell would expand, wherever they are" {
  variable_starts = "abcdefghijklmnopqrstuvwxyzABCDEFGHIJKLMNOPQRSTUVWXYZ_\{("
  (before, after) = each(("./", ""), ("/a$/$", "/b"), (`/a\`, "$"))
  for char in List.filled_by(127, n => "{Char(u8(n + 1))}") + [Text("é")] {
    for middle in [char, "${char}"] {
      path = "{before}{middle}{after}"
      expands = path.contains("*")
        or path.contains("`")
        or variable_starts.char_list().any(start => path.contains("${start}"))
      quoted = json.encode(path)
      for answer in [
        job_refusal(`"destination": "b", "source": ` + quoted),
        job_refusal(`"source": "a", "destination": ` + quoted),
        refusal(`{"jobs": [], "survey": ["a", ` + quoted + "]}"),
      ] {
        expect answer.ends_with(if expands { expansion_message } else { "accepted" })
      }
    }
  }
}

test "a variable is named as the mistake, whatever else is in the path" {
  path = each("~/$USER", `${HOME:-x}/backup`, "$(date +%H:%M)")
  expect job_refusal(`"source": "a", "destination": "` + path + `"`).ends_with(expansion_message)
}

test "a bad exclusion is named" {
  expect job_refusal(`"source": "a", "destination": "b", "exclude": ["a**"]`)
    == `job maps: exclusion "a**": ** has to stand alone between slashes`
}

test "each job needs a name of its own" {
  job = `{"name": "a", "source": "x", "destination": "y"}`
  expect refusal(`{"jobs": [` + job + "," + job + "]}") == "two jobs are named a"
  expect refusal(`{"jobs": [` + job.replace(`"a"`, `" "`) + "]}") == "a job's name can't be blank"
}
