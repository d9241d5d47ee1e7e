// What the command says of jobs that copy nothing.
import server/scenarios
import ../main { expect_report }

test "two missing folders that are synced both ways don't vouch for each other" with scenarios {
  list = `
    {"jobs": [
      {"name": "out", "source": "/no-such-office/plots", "destination": "/no-such-office/tablets"},
      {"name": "in", "source": "/no-such-office/tablets", "destination": "/no-such-office/plots"}]}
    `
  expect_report(list, exit_code: 1, report: """
    JOBS (2)
      out
        from /no-such-office/plots (doesn't exist yet)
        to   /no-such-office/tablets (doesn't exist yet)
      in
        from /no-such-office/tablets (doesn't exist yet)
        to   /no-such-office/plots (doesn't exist yet)

    WHERE A FILE IN EACH REGION WOULD TRAVEL (2)
      /no-such-office/plots (doesn't exist yet)
        written by in
        -> /no-such-office/tablets/sample.txt  [out]
           -> /no-such-office/plots/sample.txt  [in], back where it was
      /no-such-office/tablets (doesn't exist yet)
        written by out
        -> /no-such-office/plots/sample.txt  [in]
           -> /no-such-office/tablets/sample.txt  [out], back where it was

    JOBS THAT COPY NOTHING (2)
      job out: its source /no-such-office/plots doesn't exist
      job in: its source /no-such-office/tablets doesn't exist

    2 jobs: 0 loops, 0 shared destinations, 0 regions copied repeatedly, 0 not covered.
    Some jobs copy nothing.

    """)
}

test "a job with no source doesn't make its destination" with scenarios {
  list = `
    {"jobs": [
      {"name": "week", "source": "/no-such-office/nas", "destination": "/no-such-office/vault"},
      {"name": "night", "source": "/no-such-office/plots", "destination": "/no-such-office/nas"}]}
    `
  expect_report(list, exit_code: 1, report: """
    JOBS (2)
      week
        from /no-such-office/nas (doesn't exist yet)
        to   /no-such-office/vault (doesn't exist yet)
      night
        from /no-such-office/plots (doesn't exist yet)
        to   /no-such-office/nas (doesn't exist yet)

    WHERE A FILE IN EACH REGION WOULD TRAVEL (3)
      /no-such-office/nas (doesn't exist yet)
        written by night
        -> /no-such-office/vault/sample.txt  [week]
      /no-such-office/plots (doesn't exist yet)
        -> /no-such-office/nas/sample.txt  [night]
           -> /no-such-office/vault/sample.txt  [week]
      /no-such-office/vault (doesn't exist yet)
        written by week
        stays here

    DATA COPIED REPEATEDLY (1)
      /no-such-office/plots (doesn't exist yet)
        copied 2 times, by night, week

    JOBS THAT COPY NOTHING (2)
      job week: its source /no-such-office/nas doesn't exist
      job night: its source /no-such-office/plots doesn't exist

    2 jobs: 0 loops, 0 shared destinations, 1 region copied repeatedly, 0 not covered.
    Some jobs copy nothing.

    """)
}

test "a job with no source doesn't make the folder above its destination" with scenarios {
  list = `
    {"jobs": [
      {"name": "night", "source": "/no-such-office/plots", "destination": "/no-such-office/nas/plots"},
      {"name": "week", "source": "/no-such-office/nas", "destination": "/no-such-office/vault"}]}
    `
  expect_report(list, exit_code: 1, report: """
    JOBS (2)
      night
        from /no-such-office/plots (doesn't exist yet)
        to   /no-such-office/nas/plots (doesn't exist yet)
      week
        from /no-such-office/nas (doesn't exist yet)
        to   /no-such-office/vault (doesn't exist yet)

    WHERE A FILE IN EACH REGION WOULD TRAVEL (4)
      /no-such-office/nas (doesn't exist yet)
        -> /no-such-office/vault/sample.txt  [week]
      /no-such-office/nas/plots (doesn't exist yet)
        written by night
        -> /no-such-office/vault/plots/sample.txt  [week]
      /no-such-office/plots (doesn't exist yet)
        -> /no-such-office/nas/plots/sample.txt  [night]
           -> /no-such-office/vault/plots/sample.txt  [week]
      /no-such-office/vault (doesn't exist yet)
        written by week
        stays here

    DATA COPIED REPEATEDLY (1)
      /no-such-office/plots (doesn't exist yet)
        copied 2 times, by night, week

    JOBS THAT COPY NOTHING (2)
      job night: its source /no-such-office/plots doesn't exist
      job week: its source /no-such-office/nas doesn't exist

    2 jobs: 0 loops, 0 shared destinations, 1 region copied repeatedly, 0 not covered.
    Some jobs copy nothing.

    """)
}

test "a loop of missing folders is still a loop, and copies nothing" with scenarios {
  list = `
    {"jobs": [
      {"name": "out", "source": "/no-such-office/plots", "destination": "/no-such-office/nas"},
      {"name": "in", "source": "/no-such-office/nas", "destination": "/no-such-office/plots/in"}]}
    `
  expect_report(list, exit_code: 1, report: """
    JOBS (2)
      out
        from /no-such-office/plots (doesn't exist yet)
        to   /no-such-office/nas (doesn't exist yet)
      in
        from /no-such-office/nas (doesn't exist yet)
        to   /no-such-office/plots/in (doesn't exist yet)

    WHERE A FILE IN EACH REGION WOULD TRAVEL (3)
      /no-such-office/nas (doesn't exist yet)
        written by out
        -> /no-such-office/plots/in/sample.txt  [in]
           -> /no-such-office/nas/in/sample.txt  [out]
              -> /no-such-office/plots/in/in/sample.txt  [in], and on without end
      /no-such-office/plots (doesn't exist yet)
        -> /no-such-office/nas/sample.txt  [out]
           -> /no-such-office/plots/in/sample.txt  [in]
              -> /no-such-office/nas/in/sample.txt  [out], and on without end
      /no-such-office/plots/in (doesn't exist yet)
        written by in
        -> /no-such-office/nas/in/sample.txt  [out]
           -> /no-such-office/plots/in/in/sample.txt  [in]
              -> /no-such-office/nas/in/in/sample.txt  [out], and on without end

    DATA COPIED REPEATEDLY (3)
      /no-such-office/nas (doesn't exist yet)
        copied without end, by in, out
      /no-such-office/plots (doesn't exist yet)
        copied without end, by out, in
      /no-such-office/plots/in (doesn't exist yet)
        copied without end, by out, in

    JOBS THAT COPY NOTHING (2)
      job out: its source /no-such-office/plots doesn't exist
      job in: its source /no-such-office/nas doesn't exist

    LOOPS THAT NEST COPIES EVER DEEPER (1)
      out, then in
        /no-such-office/plots/sample.txt
        -> /no-such-office/nas/sample.txt  [out]
        -> /no-such-office/plots/in/sample.txt  [in]
        and around again, deeper each time

    2 jobs: 1 loop, 0 shared destinations, 3 regions copied repeatedly, 0 not covered.
    Some jobs copy nothing.

    """)
}

test "an away job that copies onto itself is listed, with its name escaped" with scenarios {
  list = `
    {"jobs": [
      {"name": "a\nb", "source": "/no-such-office/tablet",
       "destination": "/no-such-office/./tablet", "removable_source": true}]}
    `
  expect_report(list, exit_code: 1, report: """
    JOBS (1)
      a\\x0ab
        from /no-such-office/tablet (away)
        to   /no-such-office/tablet (doesn't exist yet)
             written as /no-such-office/./tablet

    WHERE A FILE IN EACH REGION WOULD TRAVEL (1)
      /no-such-office/tablet (doesn't exist yet)
        stays here

    JOBS THAT COPY NOTHING (1)
      job a\\x0ab: it copies /no-such-office/tablet onto itself

    1 job: 0 loops, 0 shared destinations, 0 regions copied repeatedly, 0 not covered.
    Some sources are away.
    Some jobs copy nothing.

    """)
}
