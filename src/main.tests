// These tests run the real main on a simulated network, disk and clock.
import server/scenarios { run_command, write_bytes }

const catalog_json = """
  \{
    "hosts": \{"rack": "127.0.0.1"},
    "services": \{"db": \{"size": 1, "start_seconds": 10}},
    "demos": \{
      "crm": \{"size": 2, "start_seconds": 60, "services": ["db"]},
      "shop": \{"size": 2, "start_seconds": 20},
      "wiki": \{"size": 2, "start_seconds": 10}
    }
  }
  """

fn with_relay(scene: fn()) {
  scenarios.run(
    main,
    settings: ["--catalog", "catalog.json", "--listen", "127.0.0.1:8090"],
    files: [("catalog.json", catalog_json)],
    scene,
  )
}

// Sends text on the named connection, which stays open, and returns what arrives within a second.
fn send(connection: Str, text: Str) -> Text {
  write_bytes(connection, text, 1s).bytes().utf8_lossy()
}

// Like `send`, for text that makes the relay close the connection.
fn send_last(connection: Str, text: Str) -> Text {
  reply = write_bytes(connection, text, 1s)
  expect reply.is_closed()
  reply.bytes().utf8_lossy()
}

test "a visitor has to name a demo" with scenarios {
  with_relay(() => {
    expect send_last("ann", "visit erp\n") == "error unknown-demo\n"
    expect send_last("bo", "visit db\n") == "error unknown-demo\n"
    expect send_last("cy", "hello\n") == "error bad-line\n"
    expect send_last("di", "visit {"x".repeat(300)}\n") == "error bad-line\n"
  })
}

test "a bad catalog stops the relay from starting" with scenarios {
  (right, wrong) =
    each((`["db"]`, `["bd"]`), (`"size": 1`, `"size": -1`), (`"services": [`, `"uses": [`))
  bad_json = catalog_json.replace(right, wrong)
  scenarios.run(main, autostart: false, files: [("catalog.json", bad_json)], () => {
    expect run_command("--catalog catalog.json --listen 127.0.0.1:8090").exit_code == 2
  })
}
