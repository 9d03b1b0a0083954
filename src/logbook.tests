import ./caller { demo_state, field, number, result_after, send, send_all }

test "a closure is pending until its last air has come down the tube" {
  var state = demo_state()
  send_all(edit state, ["VALVE p8 OPEN", "ADVANCE 70", "LID p8 CLOSE 120", "ADVANCE 162"])
  expect send(edit state, "RESULT 1") == "OK 1 p8 pending"
  expect send(edit state, "SAMPLES 1") == "ERR pending"
  send_all(edit state, ["ADVANCE 1"])
  result = send(edit state, "RESULT 1")
  expect result.starts_with("OK 1 p8 shut=70 opened=190 samples=98 flux=")
  expect number(result, "flux").is_near(5.5, 0.1)
  expect field(result, "flags") == "-"

  samples = send(edit state, "SAMPLES 1").lines()
  expect samples[0] == "OK 98"
  expect samples[1].starts_with("135 43") and samples[98].starts_with("232 53")
  expect send(edit state, "RESULT {each(0, 2)}") == "ERR missing"
}

test "a closure that the analyzer never saw gets a result too, listed in the order of shutting" {
  var state = demo_state()
  send_all(edit state, ["LID p2 CLOSE", "LID p3 CLOSE", "LID p3 OPEN", "ADVANCE 60"])
  unseen = "2 p3 shut=0 opened=0 samples=0 flux=- error=- loss=- r2=- flags=few"
  expect send(edit state, "RESULTS") == "OK 2\n1 p2 pending\n{unseen}"
  expect send(edit state, "RESULTS 1") == "OK 1\n{unseen}"
  expect send(edit state, "RESULTS {each(2, Int.max_value())}") == "OK 0"
}

test "closures that are complete in the same second each get their own result" {
  var state = demo_state()

  // The tubes of p2 and p3 take 2 s and 7 s to drain.
  send_all(edit state, ["LID p3 CLOSE 93", "LID p1 CLOSE 100", "LID p2 CLOSE 98", "ADVANCE 100"])
  expect send(edit state, "RESULTS") == "OK 3\n1 p3 pending\n2 p1 pending\n3 p2 pending"
  send_all(edit state, ["ADVANCE 1"])
  for id, start in ["1 p3 shut=0 opened=93 ", "2 p1 shut=0 opened=100 ", "3 p2 shut=0 opened=98 "] {
    expect send(edit state, "RESULT {id + 1}").starts_with("OK {start}")
  }
}

test "a result can have two flags" {
  requests = ["PLOT p1 LEAK 100", "PLOT p1 WIND 2", "LID p1 CLOSE", "ADVANCE 301"]
  expect field(result_after(demo_state(), requests), "flags") == "leak,poor"
}

test "the samples of the latest 500 closures are kept, each under its own id" {
  var state = demo_state()
  send_all(edit state, ["ROUND p1 20 TIMES 501", "ADVANCE 30000"])
  expect send(edit state, "SAMPLES 1") == "ERR forgotten"
  expect send(edit state, "SAMPLES 2").starts_with("OK 1\n95 ")

  // These two are logged out of order.
  send_all(edit state, ["LID p1 CLOSE 21", "LID p2 CLOSE 1", "ADVANCE 30"])
  expect send(edit state, "SAMPLES 502").starts_with("OK 2\n30020 ")
  expect send(edit state, "SAMPLES 503") == "OK 0"
}

test "results come in pages, and the oldest are forgotten after their samples are" {
  var state = demo_state(Capacity { outcomes: 150, traces: 2 })
  for _ in 0..160 { send_all(edit state, ["LID p1 CLOSE 1", "ADVANCE 31"]) }

  page = send(edit state, "RESULTS").lines()
  expect page[0] == "OK 100" and page[1].starts_with("11 ") and page[100].starts_with("110 ")
  expect send(edit state, "RESULTS 110").starts_with("OK 50\n111 ")
  expect send(edit state, "RESULT 10") == "ERR forgotten"
  expect send(edit state, "SAMPLES 158") == "ERR forgotten"
  expect send(edit state, "SAMPLES 159") == "OK 0"
  expect state.logbook.outcomes.size() == 150
}
