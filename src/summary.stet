// An Outcome as a person would read it.
import printf
import ./money { Cents }
import ./passes { BoardingPass }
import ./refunds { RefundLine }
import ./rerouting { Outcome }

pub fn of(outcome: Outcome) -> Text {
  var lines: List<Text> = ["Boarding passes"]
  for pass in outcome.boarding_passes { lines.push("  {describe_pass(pass)}") }

  lines.push("Refund: {amount(outcome.refund_cents)}")
  for refund in outcome.refunds {
    for line in refund.lines { lines.push("  {describe_line(refund.purchase, line)}") }
  }

  // Ids come from the input, and mustn't add lines or control the terminal.
  lines.map(line => "{printf.replace_control_chars(line)}\n").join("")
}

fn describe_pass(pass: BoardingPass) -> Text {
  extras = pass.extras.map(each => {
    place = if each.per == :airport { " at {pass.from}" } else { "" }
    bought = if each.instead_of is some(extra) { " instead of {extra}" } else { "" }
    "{each.count} x {each.extra}{place}{bought}"
  })

  listed = if extras.is_empty() { "no extras" } else { extras.join(", ") }
  "{pass.flight} {pass.from}-{pass.to}: {listed}"
}

fn describe_line(purchase: Str, line: RefundLine) -> Text {
  flight = if line.flight is some(id) { " on {id}" } else { "" }
  substitute = if line.substitute is some(extra) { "{extra} " } else { "" }
  "{amount(line.cents)} for {line.extra}{flight} ({purchase}): {substitute}{line.reason.words}"
}

fn amount(cents: Cents) -> Text { "{cents / 100}.{(cents % 100).zero_pad(2)}" }
