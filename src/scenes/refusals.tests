// Input that's refused, and input like it that isn't.
import server/scenarios { CommandResult, Peers, peer_address, run_command, write_file }
import /src/main { arguments, drive, drive_while_down, with_service }
import ./fake_service { FakeService }
import ./printed { Counts, counts }

with Peers = FakeService {}

fn refusal(message: Str) -> CommandResult {
  CommandResult { exit_code: 2, stderr: "loaddriver: {message}\n" }
}

type Scheme = http | https | ftp

table Login    | written: Str {
  nobody       | ""
  empty        | "@"
  user         | "ann@"
  password     | "ann:secret@"
  odd_password | ":secret@ \\é@"
}

table Tail | written: Str {
  bare     | ""
  path     | "/@ann/a%23b"
  query    | "?to=ann:x@b"
}

table Fragment | written: Str {
  absent       | ""
  empty        | "#"
  named        | "#top"
  like_a_login | "#ann:x@b"
}

test "bad input is refused before anything is sent" with scenarios {
  with_service(() => {
    expect run_command(arguments(""), input: "1s 1\n1s") == refusal(
      "line 2 of the timetable: expected a length and a rate, as in `30s 100` or `30s 0..100`"
    )
    expect run_command(arguments(""), input: each("", "1s 0"))
      == refusal("the timetable has no requests")
    expect run_command("{peer_address("service")} absent")
      == refusal(`"absent": no such file or folder`)
    expect run_command("ftp://host -", input: "1s 1")
      == refusal("expected an http or https URL, such as http://localhost:8080/")
    expect run_command(arguments("--deadline 366d"), input: "1s 1").exit_code == 2
    expect run_command("{peer_address("service")}/a/../work -", input: "1s 1").exit_code == 2
    for option in ["--max-in-flight 0", "--deadline 0s", "--deadline 5", "--grace=-1s"] {
      expect run_command(arguments(option), input: "1s 1").exit_code == 2
    }

    expect Peers.arrivals.is_empty()
  })
}

test "a refusal says what's wrong" with scenarios {
  with_service(() => {
    write_file("plan.txt", "1s 10\n\n1s 1000001\n")
    (command, input, complaint) = each(
      ("http://127.0.0.1:1/ -", "# only a pause\n5s 0\n", "requests"),
      ("http://127.0.0.1:1/ plan.txt", "", "line 3"),
      ("http://127.0.0.1:1/ - --deadline 0s", "1s 1\n", "deadline"),
      ("ftp://127.0.0.1:1/ -", "1s 1\n", "URL"),
      ("http://127.0.0.1:1/ absent.txt", "", "absent.txt"),
      ("http://127.0.0.1:1/ - --stop-early", "1s 1\n", "--stop-early needs --within"),
      ("http://127.0.0.1:1/ - --within 1s --share 100.001", "1s 1\n", "--share"),
      (
        "http://127.0.0.1:1/ -",
        "365d 1\n1us 1\n",
        "line 2 of the timetable: the timetable lasts more than 365 days",
      ),
    )

    ended = run_command(command, input: input)
    expect ended.exit_code == 2 and ended.stdout == "" and ended.stderr.contains(complaint)
  })
}

test "a URL that's refused for one of its parts says which" with scenarios {
  with_service(() => {
    (url, part) = each(
      ("http://127.0.0.1:1/a#top", "fragment"),
      ("http://ann:pw@127.0.0.1:1/", "user name or password"),
      ("https://ann@127.0.0.1:1/", "user name or password"),
    )

    expect run_command("{url} -", input: "1s 1\n") == refusal("a URL can't have a {part}")
  })
}

test "a URL is only refused for a fault that it has, and its password is never printed" (
  scheme: Scheme,
  is_in_capitals: Bool,
  login: Login,
  tail: Tail,
  fragment: Fragment,
) with scenarios {
  with_service(() => {
    start: Text = if is_in_capitals { scheme.name.upper_ascii() } else { scheme.name }
    url = "{start}://{login.written}127.0.0.1:1{tail.written}{fragment.written}"
    ended = run_command("'{url}' - --deadline 1ms", input: "1s 1")
    if scheme == :ftp {
      expect ended == refusal("expected an http or https URL, such as http://localhost:8080/")
    } else if login == :nobody and fragment == :absent {
      expect ended.exit_code == 0
    } else {
      expect (login != :nobody and ended == refusal("a URL can't have a user name or password"))
        or (fragment != :absent and ended == refusal("a URL can't have a fragment"))
    }
  })
}

test "an @ after the host, or an escaped #, is just part of a URL" with scenarios {
  with_service(() => {
    url = "http://127.0.0.1:1/@ann/a%23b?to=ann@b"
    rows = ["0.000,2.000,2,0,0,2,0,0,,,,"]
    printed = drive_while_down("1s 2\n", "--deadline 100ms", rows, url: url)
    expect printed.contains("Failed connection")
  })
}

test "bad slices are refused before anything is sent" with scenarios {
  with_service(() => {
    expect run_command(arguments("--every 1s"), input: "500ms 1\n9999500ms 0\n")
      == refusal("the timetable would have more than 10000 slices")
    for length in ["0s", "-1s", "999ns", "365d1us", "5"] {
      ended = run_command(arguments("--every={length}"), input: "1s 1")
      expect ended.exit_code == 2 and ended.stdout == "" and ended.stderr.contains("--every")
    }

    expect Peers.arrivals.is_empty()
  })
}

test "over 10,000 stages are only refused with slices on" with scenarios {
  with_service(() => {
    plan = "1s 1\n" + "1s 0\n".repeat(10_000)
    expect counts(drive(plan)) == Counts { completed: 1 }
    expect run_command(arguments("--within 1s"), input: plan)
      == refusal("the timetable would have more than 10000 slices")
  })
}

test "a bad target is refused before anything is sent" with scenarios {
  with_service(() => {
    (options, complaint) = each(
      ("--within 11s", "--within"),
      ("--within 1000001us --deadline 1s", "--within"),
      ("--within 0s", "--within"),
      ("--share 50", "--within"),
      ("--stop-early", "--within"),
      ("--share 99 --every 1s", "--within"),
      ("--within 1s --share 0", "--share"),
      ("--within 1s --share -1", "--share"),
      ("--within 1s --share 100.001", "--share"),
      ("--within 1s --share 99.9999", "--share"),
      ("--within 1s --share 99%", "--share"),
    )

    ended = run_command(arguments(options), input: "1s 1")
    expect ended.exit_code == 2 and ended.stdout == "" and ended.stderr.contains(complaint)
    expect Peers.arrivals.is_empty()
  })
}

test "--retry-busy takes a whole number from 1 to 10" with scenarios {
  with_service(() => {
    value = each("0", "11", "1.5", "-1", "x", "99999999999999999999")
    ended = run_command("http://127.0.0.1:1/ - --retry-busy {value}", input: "1s 1\n")
    expect ended.exit_code == 2 and ended.stdout == "" and ended.stderr.contains("retry-busy")
  })
}
