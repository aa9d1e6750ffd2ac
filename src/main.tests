// These tests run the real main on a simulated network, disk and clock.
import server/scenarios { close, connect_to, run_command, wait, write_bytes }

const catalog_json = """
  \{
    "hosts": \{"rack": "127.0.0.1"},
    "services": \{"db": \{"size": 1, "start_seconds": 10}},
    "demos": \{
      "crm": \{"size": 2, "start_seconds": 60, "services": ["db"]},
      "shop": \{"size": 2, "start_seconds": 20},
      "wiki": \{"size": 2, "start_seconds": 10}
    }
  }
  """

const host_token = "rack-0123456789abcdef"

const command_line = "HOST_TOKENS=rack:{host_token} "
  + "--catalog catalog.json --listen 127.0.0.1:8090 --control 127.0.0.1:7001"

fn with_relay(scene: fn()) {
  scenarios.run(
    main,
    settings: command_line.words().list(),
    files: [("catalog.json", catalog_json)],
    scene,
  )
}

// Sends text on the named connection, which stays open, and returns what arrives within a second.
fn send(connection: Str, text: Str) -> Text {
  write_bytes(connection, text, 1s).bytes().utf8_lossy()
}

// Like `send`, for text that makes the relay close the connection.
fn send_last(connection: Str, text: Str) -> Text {
  reply = write_bytes(connection, text, 1s)
  expect reply.is_closed()
  reply.bytes().utf8_lossy()
}

// Connects the host's agent, and returns what it's told.
fn dial_in(inventory: Str) -> Text {
  connect_to("agent", 7001)
  send("agent", "host {host_token}\n{inventory}")
}

test "a visitor has to name a demo" with scenarios {
  with_relay(() => {
    expect send_last("ann", "visit erp\n") == "error unknown-demo\n"
    expect send_last("bo", "visit db\n") == "error unknown-demo\n"
    expect send_last("cy", "hello\n") == "error bad-line\n"
    expect send_last("di", "visit {"x".repeat(300)}\n") == "error bad-line\n"
  })
}

test "a bad catalog stops the relay from starting" with scenarios {
  (right, wrong) =
    each((`["db"]`, `["bd"]`), (`"size": 1`, `"size": -1`), (`"services": [`, `"uses": [`))
  bad_json = catalog_json.replace(right, wrong)
  scenarios.run(main, autostart: false, files: [("catalog.json", bad_json)], () => {
    expect run_command(command_line).exit_code == 2
  })
}

test "a token for an unlisted host stops the relay from starting" with scenarios {
  scenarios.run(main, autostart: false, files: [("catalog.json", catalog_json)], () => {
    expect run_command(command_line.replace("=rack:", "=shelf:")).exit_code == 2
  })
}

test "an agent needs its token, and a host has one agent at a time" with scenarios {
  with_relay(() => {
    connect_to("other", 7001)
    expect send_last("other", "host guess\ncapacity 4\n") == "error denied\n"
    expect dial_in("capacity 4\n") == "ok\n"
    connect_to("other", 7001)
    expect send_last("other", "host {host_token}\ncapacity 4\n") == "error already-online\n"
    expect send("agent", "ping\n") == "pong\n"

    close("agent")
    wait(1s)
    expect dial_in("has db 1 5432\nhas crm 2\ncapacity 4\n") == "ok\n"
  })
}

test "a bad inventory is refused" with scenarios {
  inventory = each(
    "capacity -1\n",
    "capacity 1000000001\n",
    "has crm 2 0\n",
    "has crm 2 65536\n",
    "has CRM! 2\n",
    "has crm 2\nhas crm 2\n",
  )
  with_relay(() => { expect dial_in(inventory) == "error bad-line\n" })
}

test "an agent that stops pinging is dropped" with scenarios {
  with_relay(() => {
    expect dial_in("capacity 4\n") == "ok\n"
    for _ in 0..3 {
      wait(20s)
      expect send("agent", "ping\n") == "pong\n"
    }

    wait(31s)
    expect send_last("agent", "") == ""
    expect dial_in("capacity 4\n") == "ok\n"
  })
}
