// These tests run the real main on a simulated network and clock.
import server/scenarios { checkpoint, run_command, send_sigterm, wait, write_bytes }

const catalog_json = """
  \{"piece_size": 16, "files": [
    \{"name": "ice", "size": 20, "first_copy": [\{"tape": 1, "start": 10, "pieces": 2}]},
    \{"name": "sky", "size": 48, "first_copy": [
      \{"tape": 2, "start": 0, "pieces": 2}, \{"tape": 1, "start": 0, "pieces": 1}]}
  ]}
  """

fn with_server(scenario: fn()) {
  scenarios.run(
    main,
    settings: ["--listen", "127.0.0.1:8090", "--catalog", "catalog.json"],
    files: [("catalog.json", catalog_json)],
    scenario,
  )
}

// Sends text on the named connection, which stays open, and returns what arrives within a second.
fn send(connection: Str, text: Str) -> Text {
  write_bytes(connection, text, 1s).bytes().utf8_lossy()
}

test "LIST gives each file's size and pieces" with scenarios {
  with_server(() => {
    expect send("a", "LIST\n") == "FILE ice 20 2\nFILE sky 48 3\nEND\n"
  })
}

test "a bad line closes the connection" with scenarios {
  with_server(() => {
    reply = write_bytes("a", each("list", "", "x".repeat(600).bytes) + "\nLIST\n", 1s)
    expect reply.bytes() == "BYE bad-command\n"
    expect reply.is_closed()
  })
}

test "a caller with nothing to say is sent away after a minute" with scenarios {
  with_server(() => {
    _ = send("a", "LIST\n")
    wait(60s)
    expect send("a", "") == "BYE idle\n"
  })
}

test "a shutdown doesn't wait for an idle caller" with scenarios {
  with_server(() => {
    _ = send("a", "LIST\n")
    since = checkpoint()
    send_sigterm()
    expect since.exit_codes() == [0]
    expect checkpoint().at - since.at < 1000
    expect send("a", "") == "BYE shutdown\n"
  })
}

test "the server won't start with a bad catalog" with scenarios {
  listing = catalog_json.replace(`"start": 10`, `"start": 0`)
  scenarios.run(main, autostart: false, files: [("catalog.json", listing)], () => {
    result = run_command("--listen 127.0.0.1:8090 --catalog catalog.json")
    expect result.exit_code == 2
    expect result.stderr.contains("two pieces lie at position 0 of tape 1")
  })
}
