// These tests run the real main on a simulated network and clock.
import tasks
import server/scenarios { checkpoint, close, move_clock, send_sigterm, wait, write_bytes }
import ./caller { field, number }

with scenarios

fn with_server_at(speed: Str, scenario: fn()) {
  scenarios.run(main, settings: ["--listen", "127.0.0.1:8090", "--speed", speed], scenario)
}

fn with_server(scenario: fn()) { with_server_at("0", scenario) }

// Sends a request on the named connection, which stays open, and returns the reply.
fn send(connection: Str, request: Str) -> Text {
  write_bytes(connection, "{request}\n", 1s).bytes().utf8_lossy().trim_end()
}

test "the chambers are listed with their delays" {
  with_server(() => {
    lines = send("a", "CHAMBERS").lines()
    expect lines[0] == "OK 8"
    expect lines[8] == "p8 lid=open volume_ml=4000 area_cm2=318 tube_m=100 delay=50 limit=300"
  })
}

test "the session in README.md gives the replies that it shows" {
  with_server(() => {
    expect send("a", "PLOT p2 LEAK 40\nPLOT p3 WIND 20\nPLOT p4 FLUX 0.3") == "OK\nOK\nOK"
    expect send("a", "ROUND p1,p2,p3,p4 120 EVERY 3600\nADVANCE 900") == "OK 1\nOK 900"
    expect send("a", "RESULTS") == """
      OK 4
      1 p1 shut=25 opened=145 samples=101 flux=1.991 error=0.018 loss=1.4 r2=0.9998 flags=-
      2 p2 shut=176 opened=296 samples=98 flux=2.459 error=0.026 loss=40.4 r2=0.9996 flags=leak
      3 p3 shut=334 opened=454 samples=98 flux=3.835 error=1.915 loss=24.3 r2=0.8838 flags=poor
      4 p4 shut=502 opened=622 samples=98 flux=0.297 error=0.006 loss=- r2=0.9818 flags=faint
      """
    expect send("a", "PLOT p3 WIND 0\nADVANCE 85500") == "OK\nOK 86400"
    expect send("a", "TOTAL p1,p2,p3,p4") == """
      OK 4
      p1 used=24 skipped=0 covered=82800 mean=1.998485 carbon=1.987515
      p2 used=24 skipped=0 covered=82800 mean=2.505232 carbon=2.491480
      p3 used=23 skipped=1 covered=79200 mean=3.006839 carbon=2.860319
      p4 used=24 skipped=0 covered=82800 mean=0.295101 carbon=0.293481
      """
  })
}

test "a caller can watch a round as it runs, and then read its results" {
  with_server(() => {
    expect send("a", "PLOT p2 LEAK 40\nPLOT p3 WIND 20\nROUND p1,p2,p3,p8 120\nADVANCE 100")
      == "OK\nOK\nOK 1\nOK 100"
    expect send("a", "STATUS") == "OK time=100 valve=p1 pump=on air=clear ppm=445.844 round=1"
    expect send("a", "ADVANCE 800") == "OK 900"
    expect send("a", "RESULTS") == """
      OK 4
      1 p1 shut=25 opened=145 samples=101 flux=1.991 error=0.018 loss=1.4 r2=0.9998 flags=-
      2 p2 shut=176 opened=296 samples=98 flux=2.459 error=0.026 loss=40.4 r2=0.9996 flags=leak
      3 p3 shut=334 opened=454 samples=98 flux=3.835 error=1.915 loss=24.3 r2=0.8838 flags=poor
      4 p8 shut=532 opened=652 samples=98 flux=5.522 error=0.020 loss=2.1 r2=1.0000 flags=-
      """
  })
}

test "a line that isn't a command closes the connection, and bad arguments don't" {
  with_server(() => {
    expect send("a", "CHAMBERS please") == "ERR args those aren't that command's arguments"
    expect send("a", "TOTAL").starts_with("ERR args ")
    reply = write_bytes("a", "HELLO\nCHAMBERS\n", 1s)
    expect reply.bytes() == "ERR unknown there's no such command\n"
    expect reply.is_closed()
  })
}

test "a line may end in a carriage return, but an empty one or small letters are no command" {
  with_server(() => {
    status = write_bytes("a", "STATUS\r\n", 1s)
    expect status.bytes() == "OK time=0 valve=p1 pump=on air=stale ppm=420.000 round=-\n"
    expect not status.is_closed()

    for (connection, line) in [("a", "status\n"), ("b", "\n")] {
      reply = write_bytes(connection, line, 1s)
      expect reply.bytes() == "ERR unknown there's no such command\n"
      expect reply.is_closed()
    }
  })
}

test "an extension that's refused leaves the connection open, and begins no closure" {
  with_server(() => {
    for (line, rejection) in [
      ("LID p1 EXTEND 5", "open"),
      ("LID p9 EXTEND 5", "chamber"),
      ("LID p1 EXTEND 0", "bad"),
      ("LID p1 EXTEND 1.5", "bad"),
      ("LID p1 EXTEND -5", "bad"),
      ("LID p1 EXTEND 3601", "bad"),
      ("LID p9 EXTEND 0", "bad"),
      ("LID p1 EXTEND", "args"),
      ("LID p1 EXTEND 5 5", "args"),
    ] {
      expect send("a", line).starts_with("ERR {rejection} ")
    }

    expect send("a", "RESULTS") == "OK 0"
  })
}

test "a line that's too long closes the connection" {
  with_server(() => {
    reply = write_bytes("a", "x".repeat(5_000), 1s)
    expect reply.bytes() == "ERR long a line has at most 4096 bytes\n"
    expect reply.is_closed()
  })
}

test "a shutdown doesn't wait for an idle caller" {
  with_server_at("1", () => {
    expect send("a", "CHAMBERS").starts_with("OK")
    since = checkpoint()
    send_sigterm()
    expect since.exit_codes() == [0]
    expect checkpoint().at - since.at < 1000
  })
}

test "when one caller closes the last valve as another starts the pump, one is refused" {
  with_server(() => {
    expect send("a", "PUMP OFF") == "OK"
    replies =
      simulate(only: [], () => tasks.map(["VALVE p1 CLOSE", "PUMP ON"], line => send(line, line)))
    expect replies.count(reply => reply == "OK") == 1
    expect not send("a", "STATUS").contains("valve=- pump=on")
  })
}

test "at speed 0, only ADVANCE moves time" {
  with_server(() => {
    wait(1m)
    expect send("a", "ADVANCE 90") == "OK 90"
    for seconds in ["0", "86401", "-1", "1.5"] {
      expect send("a", "ADVANCE {seconds}").starts_with("ERR bad ")
    }

    expect field(send("b", "STATUS"), "time") == "90"
  })
}

test "at any other speed time runs by itself, and ignores ADVANCE and the date" {
  speed = each(1, 60)
  with_server_at("{speed}", () => {
    move_clock(-1h)
    wait(30.5s)
    time = field(send("a", "STATUS"), "time").to_int() else panic("no time")
    expect 30 * speed <= time < 31 * speed
    expect send("a", "ADVANCE 1").starts_with("ERR clock ")
  })
}

test "a lid opens at its limit after its caller has gone" {
  with_server_at("10", () => {
    expect send("a", "LID p1 CLOSE") == "OK 1"
    close("a")
    wait(29s)
    expect send("b", "CHAMBERS").contains("p1 lid=shut")
    wait(1s)
    expect send("b", "CHAMBERS").contains("p1 lid=airing")
  })
}

test "time catches up after a long stall, and a lid has opened at its limit" {
  with_server_at("100", () => {
    expect send("a", "LID p1 CLOSE") == "OK 1"
    scenarios.main_host().pause(100s)
    wait(101s)
    expect number(send("b", "STATUS"), "time") >= 10_100.0
    result = send("b", "RESULT 1")
    expect number(result, "opened") - number(result, "shut") == 300.0
  })
}

test "a silent caller is kept for two hours" {
  with_server(() => {
    expect send("a", "PUMP ON") == "OK"
    wait(119m)
    expect send("a", "PUMP ON") == "OK"
    wait(121m)
    expect write_bytes("a", "PUMP ON\n", 1s).is_closed()
  })
}

test "when several callers shut one lid at once, there's one closure" {
  with_server(() => {
    replies = simulate(only: [], () => tasks.map_index(3, i => send("caller-{i}", "LID p1 CLOSE")))
    expect replies.filter(reply => not reply.starts_with("ERR shut ")) == ["OK 1"]
  })
}

test "extensions that several callers give at once add up, as far as the lid's limit" {
  with_server(() => {
    expect send("a", "LID p1 CLOSE 100") == "OK 1"
    replies =
      simulate(only: [], () => tasks.map_index(3, i => send("caller-{i}", "LID p1 EXTEND 80")))
    expect replies.filter(reply => not reply.starts_with("ERR limit ")).sorted()
      == ["OK 180", "OK 260"]
    expect send("a", "ADVANCE 400") == "OK 400"
    expect field(send("a", "RESULT 1"), "opened") == "260"
  })
}

test "an extension that's given as the lid opens either comes first or is refused" {
  with_server(() => {
    expect send("a", "LID p1 CLOSE 60\nADVANCE 59") == "OK 1\nOK 59"
    (opener, opened_at) = each(("ADVANCE 1", "60"), ("LID p1 OPEN", "59"))
    replies =
      simulate(only: [], () => tasks.map(["LID p1 EXTEND 40", opener], line => send(line, line)))
    expect replies[0] == "OK 100" or replies[0].starts_with("ERR open ")
    is_extended = replies[0] == "OK 100" and opener == "ADVANCE 1"
    expect send("a", "ADVANCE 100").starts_with("OK")
    expect field(send("a", "RESULT 1"), "opened") == if is_extended { "100" } else { opened_at }
  })
}

test "rounds that several callers schedule at once all run, with nobody connected" {
  with_server_at("100", () => {
    replies = simulate(
      only: [],
      () => tasks.map(["p1", "p5", "p8"], name => send(name, "ROUND {name} 150")),
    )
    expect replies.sorted() == ["OK 1", "OK 2", "OK 3"]
    for name in ["p1", "p5", "p8"] { close(name) }
    wait(8s)
    lines = send("reader", "RESULTS").lines()[1..]
    expect lines.map(line => line.words().list()[1]).sorted() == ["p1", "p5", "p8"]
    expect lines.all(line => field(line, "flags") == "-")
  })
}

test "a total that's asked for as another caller advances time is from before or after it" {
  with_server(() => {
    expect send("a", "ROUND p1 120 IN 100 EVERY 3600\nADVANCE 3750") == "OK 1\nOK 3750"
    before = send("a", "TOTAL p1")
    requests = ["TOTAL p1", "ADVANCE 7200", "TOTAL p1 FROM 0"]
    replies = simulate(only: [], () => tasks.map(requests, line => send(line, line)))
    after = send("a", "TOTAL p1")
    expect field(before, "used") == "1" and field(after, "used") == "3"
    for at in [0, 2] { expect replies[at] == before or replies[at] == after }
  })
}

test "a site file sets the chambers and the weather" {
  bog = `{"name": "bog", "tube_m": 75, "volume_ml": 20000, "area_cm2": 1000, "lid_limit_s": 600}`
  file = `{"temperature_c": 0, "pressure_kpa": 70, "chambers": [BOG]}`.replace("BOG", bog)
  arguments = ["--listen", "127.0.0.1:8090", "--speed", "0", "--site", "site.json"]
  scenarios.run(main, settings: arguments, files: [("site.json", file)], () => {
    expect send("a", "CHAMBERS")
      == "OK 1\nbog lid=open volume_ml=20000 area_cm2=1000 tube_m=75 delay=38 limit=600"
    expect send("a", "LID bog CLOSE\nADVANCE 100") == "OK 1\nOK 100"

    // The chamber holds 0.6164 mol and gains 0.2 µmol/s, of which the soil takes back 1.5%.
    expect number(send("a", "PLOT bog"), "ppm").is_near(420.0 + 20.0 / 0.6164 * 0.985, 0.02)
    expect send("a", "ADVANCE 600") == "OK 700"
    expect number(send("a", "RESULT 1"), "flux").is_near(2.0, 0.01)
  })
}

test "a site that makes no sense stops the server, which says why" {
  plot = `{"name": "a", "tube_m": 5}`
  too_many = List.filled_by(65, n => plot.replace(`"a"`, "\"a{n}\"")).join(",")
  (file, reason) = each(
    (`{"chambers": []}`, "1 to 64 chambers"),
    ("\{\"chambers\": [{too_many}]}", "1 to 64 chambers"),
    ("\{\"chambers\": [{plot}, {plot}]}", "two chambers with one name"),
    (`{"chambers": [{"name": "a,b", "tube_m": 5}]}`, "a-z"),
    (`{"chambers": [{"name": "a", "tube_m": 0}]}`, "tube_m"),
    (`{"chambers": [{"name": "a", "tube_m": 5, "volume_ml": 1000}]}`, "5 cm tall"),
    (`{"chambers": [{"name": "a", "tube_m": 5, "lid_limit": 60}]}`, "lid_limit"),
  )
  scenarios.run(main, autostart: false, files: [("site.json", file)], () => {
    ran = scenarios.run_command("--listen 127.0.0.1:8090 --site site.json")
    expect ran.exit_code == 2
    expect ran.stderr.contains(reason)
  })
}
