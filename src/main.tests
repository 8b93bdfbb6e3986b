// These tests run the real main on a simulated machine.
import server/scenarios { CommandResult, run_command, write_file }
import ./itineraries { Journey }
import ./rerouting { Outcome }

const example: [u8] = embed "../examples/canceled.json"

fn with_tool(scene: fn()) { scenarios.run(main, autostart: false, scene) }

fn edited(from: Str, to: Str) -> Text { example.utf8_lossy().replace(from, to) }

test "a direct flight becomes two, one on a partner" with scenarios {
  expected = """
    Boarding passes
      AA100 JFK-LHR: 1 x bag, 1 x meal, 1 x lounge at JFK
      BA548 LHR-FCO: 1 x bag
    Refund: 95.00
      5.00 for meal on BA548 (comfort-pack): the carrier doesn't offer it
      90.00 for bag on BA548 (second-bag): the carrier's limit is reached

    """
  with_tool(() => {
    write_file("in.json", example)
    expect run_command("in.json --text") == CommandResult { stdout: expected }
  })
}

test "the printed accounts can be given to the next rerouting" with scenarios {
  with_tool(() => {
    first = json.decode_strict<Outcome>(run_command("", input: example).stdout)
    var next = json.decode<Request>(example)
    next.old_itinerary = next.new_itinerary
    next.new_itinerary[0].flights.clear()
    next.purchases.clear()
    next.accounts = first.accounts
    second = json.decode_strict<Outcome>(run_command("", input: json.encode(next)).stdout)
    expect (first.refund_cents, second.refund_cents) == (9500, 11_500)
  })
}

test "the summary shows a pass with no extras, and a refund that names no new flight"
    with scenarios {
  var request = json.decode<Request>(example)
  request.purchases.truncate(1)
  request.new_itinerary.insert(0, Journey { ..request.new_itinerary[0], id: "earlier" })
  request.new_itinerary[1].flights.clear()
  expected = """
    Boarding passes
      AA100 JFK-LHR: no extras
      BA548 LHR-FCO: no extras
    Refund: 120.00
      48.00 for bag (comfort-pack): nothing in the new itinerary takes its place
      20.00 for meal (comfort-pack): nothing in the new itinerary takes its place
      52.00 for lounge (comfort-pack): nothing in the new itinerary takes its place

    """
  with_tool(() => {
    expect run_command("--text", input: json.encode(request)) == CommandResult { stdout: expected }
  })
}

test "a wrong option exits with 2, and prints no outcome" with scenarios {
  with_tool(() => {
    run = run_command("--txet", input: example)
    expect (run.exit_code, run.stdout) == (2, "")
  })
}

fn refusal(message: Str) -> CommandResult {
  CommandResult { exit_code: 1, stderr: "extras: {message}\n" }
}

test "a bad request is refused, with no output" with scenarios {
  with_tool(() => {
    expect run_command("", input: edited(`"meal": `, `"wine": `))
      == refusal("there's no rule for meal")
    expect run_command("", input: edited("12000", "-1"))
      == refusal(`"purchases[0].paid_cents": must be at least 0`)
    expect run_command("", input: edited(`"LHR"`, `"lhr"`))
      == refusal(`"new_itinerary[0].flights[0].to": must be capital letters and digits`)
    expect run_command("", input: edited("limit", "limits"))
      == refusal(`"rules.*.offers[1]": line 14: limits isn't allowed here. Did you mean limit?`)
    expect run_command("", input: edited("420", "0"))
      == refusal(`"new_itinerary[0].flights[0].minutes": must be at least 1`)
    expect run_command("x")
      == CommandResult { exit_code: 2, stderr: "extras: \"x\": no such file or folder\n" }
  })
}

test "an id can't add a line to the summary" with scenarios {
  with_tool(() => {
    output = run_command("--text", input: edited("second-bag", `a\nRefund: 1\u001b`)).stdout
    expect output.lines().size == 6 and not output.contains("\u{1b}")
  })
}

// The example, in which the meal has these substitutes. There's a rule for a snack too.
fn with_substitutes(substitutes: Str) -> Text {
  snack = `"snack": {"per": "flight", "offers": [{"carrier": "BA"}]}`
  edited(`"meal": {`, snack + `, "meal": {"substitutes": [` + substitutes + "], ")
}

test "a wrong substitute is refused, with both extras named" with scenarios {
  with_tool(() => {
    for (extra, message) in [
      ("wifi", "the rule for meal lists wifi as a substitute, which has no rule"),
      ("bag", "the rule for meal lists bag as a substitute, which has a different per"),
      ("meal", "the rule for meal lists meal itself as a substitute"),
      ("snack", "the rule for meal lists snack twice as a substitute"),
    ] {
      listed = `{"extra": "snack", "percent": 60}, {"percent": 25, "extra": ` + "\"{extra}\"}"
      expect run_command("", input: with_substitutes(listed)) == refusal(message)
    }
  })
}

test "a percent is a whole number from 0 to 100" with scenarios {
  with_tool(() => {
    for (percent, exit_code) in [("0", 0), ("100", 0), ("101", 1), ("-1", 1), ("60.5", 1)] {
      input = with_substitutes(`{"extra": "snack", "percent": ` + percent + "}")
      run = run_command("", input: input)
      expect run.exit_code == exit_code and run.stderr.contains("percent") == (exit_code == 1)
    }
  })
}

fn declining(extra: Str) -> Text {
  entry = `{"purchase": "comfort-pack", "on": "AA236", "extra": ` + "\"{extra}\"}"
  edited(`"purchases":`, `"declined": [` + entry + `], "purchases":`)
}

test "a request may decline an extra, but only one that it holds" with scenarios {
  with_tool(() => {
    output = run_command("--text", input: declining("lounge")).stdout
    expect output.lines().has("  52.00 for lounge (comfort-pack): the passenger declined it")
    expect run_command("", input: declining("lounge")).stdout.contains(`"reason": "declined"`)
    expect run_command("", input: declining("wifi"))
      == refusal("purchase comfort-pack has no wifi on AA236 that's left to decline")
  })
}
