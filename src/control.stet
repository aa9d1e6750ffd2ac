// The control port, where the first line says who is calling.
import tasks
import server/auth_throttle
import server/config
import server/listener
import ./agent
import ./staff
import ./wire

// An agent that's silent for `idle_timeout` is taken to be gone.
pub const options: listener.Options = listener.Options {
  idle_timeout: 30s,
  request_read_timeout: 30s,
  shutdown_timeout: 5s,
  files_per_connection: 0,
  limits: tasks.Limits { cpu: :per_slice(10s), memory: 64 << 20 },
}

pub data Access { hosts: config.Tokens, staff: config.Tokens }

pub fn handle_connection(edit connection: listener.Connection, access: Access) {
  line = wire.read_line(edit connection)
  match line.words().list() {
    ["host", token] => {
      host = sign_in(edit connection, token, access.hosts) else return
      agent.serve(edit connection, host)
    }
    ["staff", token] => {
      person = sign_in(edit connection, token, access.staff) else return
      staff.serve(edit connection, person)
    }
    else => wire.refuse(edit connection, :bad_line)
  }
}

// Returns the token's owner, or else tells the caller why not.
fn sign_in(edit connection: listener.Connection, token: Str, tokens: config.Tokens) -> Text? {
  match auth_throttle.verify_token_text(connection.socket, token, tokens) {
    :valid(name) => return name
    :invalid => wire.refuse(edit connection, :denied)
    :try_later => wire.refuse(edit connection, :busy)
  }

  none
}
