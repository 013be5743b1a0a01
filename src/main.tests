// Starting and stopping the server. What clients see in between is tested in scenes/.
import server/scenarios { checkpoint, run_command, send_sigterm, write_bytes }
import ./scenes/clients { offer_to_ed, receive, sign_in, with_flags, with_server }

test "a missing or bad option is named, and the server doesn't start" with scenarios {
  (flags, option) = each(
    ("", "--listen"),
    ("--listen 127.0.0.1:8091 --turn-time 0s", "--turn-time"),
    ("--listen 127.0.0.1:8091 --idle-time 0s", "--idle-time"),
    ("--listen 127.0.0.1:8091 --pause -1s", "--pause"),
  )

  with_server(() => {
    refused = run_command(flags)
    expect refused.exit_code == 2 and refused.stdout == ""
    expect refused.stderr.lines()[0].contains(option)
  })
}

test "a pause may be as long as the turn time, but no longer" with scenarios {
  flags = each("--pause 3s --turn-time 2s", "--turn-time 999ms", "--pause 121s")
  with_flags("--pause 2s --turn-time 2s", () => {
    sign_in("ann")
    refused = run_command("--listen 127.0.0.1:8091 {flags}")
    expect refused.exit_code == 2 and refused.stdout == ""
    expect refused.stderr.contains("--pause can't be longer than --turn-time")
  })
}

test "a shutdown doesn't wait for an idle player" with scenarios {
  with_server(() => {
    sign_in("ann")
    since = checkpoint()
    send_sigterm()
    expect since.exit_codes() == [0]
    expect checkpoint().at - since.at < 1000
    expect receive("ann") == "The server is shutting down.\n"
  })
}

test "a shutdown doesn't wait for a move, and tells the players nothing else" with scenarios {
  with_flags("--pause 0s", () => {
    _ = offer_to_ed()
    _ = receive("ed")
    since = checkpoint()
    send_sigterm()
    expect since.exit_codes() == [0]
    expect checkpoint().at - since.at < 1000
    for name in ["ann", "ed"] {
      reply = write_bytes(name, "", 200ms)
      expect reply.bytes() == "The server is shutting down.\n" and reply.is_closed()
    }
  })
}
