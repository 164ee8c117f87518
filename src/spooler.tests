import ./samples

const kiosk = 1

// Returns what's sent because of the line, as JSON lines, each after its connection's number.
fn Spooler.say(edit self, from: Connection, line: Str) -> Text {
  @receive(from, line)
  @take_effects().messages.map(((to, message)) => "{to} {json.encode(message)}").join("\n")
}

// The reason why the line is refused, which has to be all that comes of it.
fn Spooler.refusal(edit self, from: Connection, line: Str) -> protocol.Reason {
  @receive(from, line)
  effects = @take_effects()
  [(to, :refused(refused))] = effects.messages else panic("it wasn't refused")
  expect to == from and effects.entries.is_empty()
  refused.reason
}

// Ann and Bo have 100 credits each.
fn funded() -> Spooler {
  var spooler = Spooler.new(samples.three_printers(), Books.new())
  _ = spooler.say(kiosk, `{"type":"credit","member":"ann","credits":100}`)
  _ = spooler.say(kiosk, `{"type":"credit","member":"bo","credits":100}`)
  spooler
}

// A request to print from a six-page document, with these further JSON members.
fn print_line(member: Str, options: Str) -> Text {
  `{"type":"print","document":"d.pdf","document_pages":6,"member":"` + "{member}\",{options}}"
}

test "a job reserves its cost, and shows in its member's status alone" {
  var spooler = funded()
  job = `"job":1,"document":"d.pdf","state":"waiting","copies":2,"finished_copies":0,`
    + `"charged":0,"reserved":24,"trays":[]`
  expect spooler.say(
    kiosk,
    print_line("ann", `"paper":"a4","pages":"2,5-","copies":2,"color":true`),
  ) == `1 {"type":"job",` + job + "}"
  expect spooler.say(kiosk, `{"type":"status","member":"ann"}`)
    == `1 {"type":"account","member":"ann","available":76,"reserved":24,"spent":0,"jobs":[{`
      + job
      + "}]}"
  expect spooler.say(kiosk, `{"type":"status","member":"bo"}`)
    == `1 {"type":"account","member":"bo","available":100,"reserved":0,"spent":0,"jobs":[]}`
}

test "a job that can't be printed or paid for is refused" {
  var spooler = funded()
  expect spooler.refusal(kiosk, print_line("ann", `"paper":"letter"`)) == :no_suitable_printer
  expect spooler.refusal(kiosk, print_line("ann", `"paper":"a4","pages":"7"`)) == :bad_pages
  expect spooler.refusal(kiosk, print_line("ann", `"paper":"a4","copies":17`)) == :too_little_credit
  expect spooler.refusal(kiosk, print_line("cy", `"paper":"a4"`)) == :unknown_member
  expect spooler.refusal(kiosk, `{"type":"status","member":"cy"}`) == :unknown_member
}

test "a malformed message is refused" {
  var spooler = funded()
  line: Text = each(
    "hello",
    `{"type":"dance"}`,
    `{"type":"credit","member":"Ann","credits":1}`,
    `{"type":"credit","member":"ann","credits":-1}`,
    print_line("ann", `"paper":"a4","copies":0`),
    print_line("ann", `"paper":"a4","colour":true`),
  )
  expect spooler.refusal(kiosk, line) == :malformed
}
