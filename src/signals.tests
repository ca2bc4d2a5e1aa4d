// What SIGTERM and SIGHUP do to the running server.
import net
import server/scenarios { checkpoint, reload_config, send_sigterm, start, wait }
import ./client
import ./samples { zone_text }
import ./scenes { gets_answer, send, send_tcp, with_server, www_query }

with scenarios

test "the server stops promptly when it's told to" {
  with_server(() => {
    since = checkpoint()
    send_sigterm()
    expect since.exit_codes() == [0] and checkpoint().at - since.at < 1000
  })
}

test "the server stops in time whatever connections are open, and can start again" {
  with_server(() => {
    _ = send_tcp("silent", [])
    _ = send_tcp("idle", www_query())
    _ = send_tcp("halfway", www_query()[..9])
    since = checkpoint()
    send_sigterm()
    expect since.exit_codes() == [0] and checkpoint().at - since.at < 3000

    start([])
    expect send_tcp("ann", www_query()).size == 1
  })
}

type Step = sighup | open_connection | send_half_a_query | pause
type Steps = List<Step> where it.size <= 6

test "whenever SIGHUP comes, it's logged, and every caller is answered as before" (steps: Steps) {
  with_server(() => {
    since = checkpoint()
    var callers = List<(net.Conn, List<u8>)>()  // each with what it has yet to send
    for step in steps {
      match step {
        :sighup => {
          reload_config([("lan.zone", zone_text("lan", "www A 10.0.0.7"))])
          wait(10ms)
        }
        :open_connection => callers.push((net.connect("127.0.0.1", 8090), www_query()))
        :send_half_a_query => {
          connection = net.connect("127.0.0.1", 8090)
          _ = Net.write(connection, www_query()[..9])
          callers.push((connection, copy www_query()[9..]))
        }
        :pause => wait(500ms)
      }
    }

    expect since.exit_codes() == []
    expect since.log_lines().count(line => line.contains("restart"))
      == steps.count(step => step is :sighup)
    for (connection, rest) in callers {
      _ = Net.write(connection, rest)
      expect gets_answer(connection)
    }

    expect send("ann", client.query("www.lan", "A")).ends_with([10, 0, 0, 1])
    send_sigterm()
    expect since.exit_codes() == [0]
  })
}
