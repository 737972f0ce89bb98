fn run(ticket: Str, from: Second, to: Second) -> Run { Run { ticket, span: Span { from, to } } }

fn shown(runs: [Run], from: Second, to: Second) -> Text {
  untangle(runs, Span { from, to })
    .map(each => "{each.span.from}-{each.span.to}:{each.tickets.join("")}")
    .join(" ")
}

test "overlapping timers become stretches, whatever order they come in" {
  expect shown([run("b", 20, 40), run("a", 10, 30)], 0, 50)
    == "0-10: 10-20:a 20-30:ab 30-40:b 40-50:"
}

test "two timers on one ticket count once" {
  expect shown([run("a", 0, 30), run("a", 10, 40), run("a", 10, 40)], 0, 40) == "0-40:a"
}

test "time outside the window and empty timers are left out" {
  expect shown([run("a", 0, 100), run("b", 15, 15), run("c", 20, 30)], 10, 20) == "10-20:a"
  expect shown([], 5, 5) == ""
}

test "a restart leaves no seam" {
  expect shown([run("a", 0, 17), run("b", 10, 30), run("a", 17, 30)], 0, 30) == "0-10:a 10-30:ab"
}
