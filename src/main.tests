// Starting the relay, and the first lines on each port. scenes/ has the rest of main's tests.
import net
import server/scenarios { connect_to, run_command }
import ./scenes/helpers { Setup, dial_in, send_last, stay_quiet, token, wiki_and_erp, with_relay }

test "a visitor has to name a demo" with scenarios {
  with_relay(() => {
    expect send_last("ann", "visit blog\n") == "error unknown-demo\n"
    expect send_last("bo", "visit db\n") == "error unknown-demo\n"
    expect send_last("cy", "hello\n") == "error bad-line\n"
    expect send_last("di", "visit {"x".repeat(300)}\n") == "error bad-line\n"
  })
}

test "a browser is closed on with no answer, and what it sent isn't acted on" with scenarios {
  port: net.Port = each(8090, 7001)
  request = each(
    "GET / HTTP/1.1\n",
    "POST / HTTP/1.1\r\nHost: relay\r\n\r\nvisit wiki\n",
    "POST / HTTP/1.1\r\nHost: relay\r\n\r\nstaff {token("sam")}\nbook wiki 2027-03-01T09:00:00Z 30\n",
  )
  with_relay(() => {
    dial_in("rack", "capacity 4\n")
    connect_to("browser", port)
    expect send_last("browser", request) == ""
    stay_quiet("rack", 20s)
  })
}

test "a bad catalog stops the relay from starting" with scenarios {
  (right, wrong) =
    each((`["db"]`, `["bd"]`), (`"size": 1`, `"size": -1`), (`"services": [`, `"uses": [`))
  bad_json = Setup {}.catalog_json().replace(right, wrong)
  scenarios.run(main, autostart: false, files: [("catalog.json", bad_json)], () => {
    expect run_command(Setup {}.command_line()).exit_code == 2
  })
}

test "a token for an unlisted host stops the relay from starting" with scenarios {
  scenarios.run(main, autostart: false, files: [("catalog.json", Setup {}.catalog_json())], () => {
    expect run_command(Setup {}.command_line().replace("=rack:", "=shelf:")).exit_code == 2
  })
}

test "a token that a host and a person share stops the relay, and isn't shown" with scenarios {
  setup = Setup { listed: wiki_and_erp, hosts: ["small"] }
  scenarios.run(main, autostart: false, files: [("catalog.json", setup.catalog_json())], () => {
    ended = run_command(setup.command_line().replace(token("sam"), token("small")))
    expect ended.exit_code == 2 and ended.stdout == ""
    expect ended.stderr.contains("STAFF_TOKENS") and not ended.stderr.contains(token("small"))
  })
}
