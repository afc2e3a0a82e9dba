// These tests run the real main on a simulated network and clock.
import json
import tasks
import server/scenarios { checkpoint, send_sigterm, udp_connect_to, write_bytes, write_bytes_until }
import ./samples { sample_json }

with scenarios

fn with_server(scenario: fn()) {
  scenarios.run(
    main,
    settings: ["--listen", "127.0.0.1:8090", "--tables", "tables.json"],
    files: [("tables.json", sample_json)],
    scenario,
  )
}

// Sends one datagram, and returns the reply, which is empty if none arrives within a second.
fn send_unpadded(terminal: Str, datagram: Str) -> Text {
  udp_connect_to(terminal, 8090)
  write_bytes(terminal, datagram, 1s).bytes().utf8_lossy()
}

fn send(terminal: Str, datagram: Str) -> Text { send_unpadded(terminal, datagram.pad_end(1200)) }

fn question(id: Int, date: Str = "2027-01-29", pay: Int = 500_000) -> Text {
  """
    \{"id":{id},"ask":"withholding","date":"{date}","frequency":"monthly","pay":{pay},
    "year_to_date":\{"pay":0,"pay_tax":0,"bonus":0}}
    """
}

test "a question is answered with its id" {
  with_server(() => {
    expect send("a", question(7))
      .starts_with(`{"status":"ok","id":7,"pay":500000,"bonus":0,"pay_tax":76000,`)
  })
}

// The README's examples are about this worker's pay in March.
fn in_march(asked: Str) -> Text {
  asked
    .replace("2027-01-29", "2027-03-25")
    .replace(`"pay":0,"pay_tax":0`, `"pay":1000000,"pay_tax":152000`)
}

test "the README's ordinary paycheck has every step" {
  expected = """
    \{"status":"ok","id":1,"pay":500000,"bonus":0,"pay_tax":76000,"bonus_tax":0,"withhold":76000,
    "take_home":424000,"pay_steps":\{"period":3,"periods":3,"periods_per_year":12,"pay_to_date":1500000,
    "yearly_pay":6000000,"terms":[\{"table_from":"2027-01-01","periods":3,"year":\{"income":6000000,
    "allowances":[\{"name":"personal","amount":1000000},\{"name":"work","amount":200000}],
    "taxable":4800000,"bands":[\{"over":0,"amount":1200000,"rate":0.100000},
    \{"over":1200000,"amount":3600000,"rate":0.220000}],"tax":912000}}],
    "tax_to_date":228000,"owed":76000}}
    """
  with_server(() => {
    expect send("a", in_march(question(1))) == expected.replace("\n", "")
  })
}

test "the README's example of working backward finds the least pay" {
  with_server(() => {
    reply = send("a", in_march(pay_question(400_000)))
    expect reply.contains(`"pay":469224,"bonus":0,"pay_tax":69224,"bonus_tax":0,"withhold":69224,`)
    expect reply.contains(`"take_home":400000,`) and reply.ends_with(`,"is_least":true}`)
  })
}

test "a paycheck after a midyear change has the steps under each table" {
  asked =
    question(1, date: "2027-07-30").replace(`"pay":0,"pay_tax":0`, `"pay":3000000,"pay_tax":456000`)
  expected = """
    \{"status":"ok","id":1,"pay":500000,"bonus":0,"pay_tax":80800,"bonus_tax":0,"withhold":80800,
    "take_home":419200,"pay_steps":\{"period":7,"periods":7,"periods_per_year":12,"pay_to_date":3500000,
    "yearly_pay":6000000,"terms":[
    \{"table_from":"2027-01-01","periods":6,"year":\{"income":6000000,
    "allowances":[\{"name":"personal","amount":1000000},\{"name":"work","amount":200000}],
    "taxable":4800000,"bands":[\{"over":0,"amount":1200000,"rate":0.100000},
    \{"over":1200000,"amount":3600000,"rate":0.220000}],"tax":912000}},
    \{"table_from":"2027-07-01","periods":1,"year":\{"income":6000000,
    "allowances":[\{"name":"personal","amount":1000000},\{"name":"work","amount":260000}],
    "taxable":4740000,"bands":[\{"over":0,"amount":1200000,"rate":0.100000},
    \{"over":1200000,"amount":3540000,"rate":0.240000}],"tax":969600}}],
    "tax_to_date":536800,"owed":80800}}
    """
  with_server(() => { expect send("a", asked) == expected.replace("\n", "") })
}

test "a question can have a bonus" {
  with_server(() => {
    expect send("a", question(7).replace(`"id":7`, `"id":7,"bonus":100000`))
      .contains(`"pay_tax":76000,"bonus_tax":22000,"withhold":98000,"take_home":502000,`)
  })
}

fn pay_question(take_home: Int) -> Text {
  question(7, pay: take_home)
    .replace(`"withholding"`, `"gross_pay"`)
    .replace(`"monthly","pay"`, `"monthly","take_home"`)
}

test "a gross pay comes with the same steps as when it's run forward" {
  with_server(() => {
    backward = send("a", pay_question(424_000))
    expect backward.contains(`"take_home":424000,`) and backward.contains(`"is_least":true`)
    expect backward.replace(`,"is_least":true`, "") == send("a", question(7, pay: 499_998))
  })
}

test "a gross bonus can be asked for" {
  with_server(() => {
    expect send("a", question(7).replace(`"withholding"`, `"gross_bonus","take_home":502000`))
      .starts_with(`{"status":"ok","id":7,"pay":500000,"bonus":100000,`)
  })
}

test "a promise that's too large to keep is refused" {
  with_server(() => {
    expect send("a", pay_question(10_000_000_000)) == `{"status":"out_of_reach","id":7}`
  })
}

test "a date without a table is refused" {
  with_server(() => {
    expect send("a", question(7, date: "2028-01-01"))
      == `{"status":"no_table","id":7,"date":"2028-01-01"}`
  })
}

test "a mistake in a question is named" {
  with_server(() => {
    expect send("a", question(7, pay: -1))
      == `{"status":"bad_request","id":7,"message":"\"pay\": must be 0 to 10000000000"}`
  })
}

test "a question that's wrong in any way is refused" {
  (before, after) = each(
    ("monthly", "hourly"),
    ("2027-01-29", "2027-02-29"),
    ("500000", "5000.50"),
    ("500000", "10000000001"),
    ("withholding", "refund"),
    (`,"pay_tax":0`, ""),
    (`"id":7`, `"id":7,"tip":1`),
    (`"id":7`, `"id":7,"period":12`),
    (`"id":7`, `"id":7,"first_period":2`),
  )
  with_server(() => {
    expect send("a", question(7).replace(before, after))
      .starts_with(`{"status":"bad_request","id":7,`)
  })
}

test "what isn't a question gets no reply, and that includes the server's own replies" {
  with_server(() => {
    for datagram in ["hello", "[1]", `{"id":1,"ask":`, `{"ask":"withholding"}`] {
      expect send("a", datagram) == ""
    }

    expect send("a", send("a", question(1))) == ""
    expect send("a", send("a", question(1, pay: -1))) == ""
  })
}

test "a question gets just one reply, however long its terminal listens" {
  with_server(() => {
    udp_connect_to("a", 8090)
    heard = write_bytes_until("a", question(7).pad_end(1200), 30s, _ => false)
    expect heard.bytes().utf8_lossy().count(`"status"`) == 1
  })
}

test "a short question is told how far to pad, which is just enough" {
  with_server(() => {
    asked =
      question(7, date: "2027-12-28", pay: 90_000_000).replace(`"id":7`, `"id":7,"first_period":1`)
    refusal = json.parse(send_unpadded("a", asked))
    expect refusal.at("status").text() == "too_short"

    size = refusal.at("pad_to").int()
    expect send_unpadded("a", asked.pad_end(size - 1)).contains("too_short")
    expect send_unpadded("a", asked.pad_end(size)) == send("a", asked)
  })
}

test "even the shortest question is answered" {
  with_server(() => {
    expect send_unpadded("a", `{"id":1,"ask":0}`).starts_with(`{"status":"too_short","id":1,`)
  })
}

test "terminals that ask at once each get the answer that they'd get alone" {
  with_server(() => {
    questions = [question(1), pay_question(424_000), question(3, date: "2030-01-01"), question(1)]
    alone = questions.map(asked => send("a", asked))
    together =
      simulate(only: [], () => tasks.map_index(4, at => send("terminal-{at}", questions[at])))
    expect together == alone
  })
}

test "it stops at once when it's told to" {
  with_server(() => {
    since = checkpoint()
    send_sigterm()
    expect since.exit_codes() == [0] and checkpoint().at - since.at < 1000
  })
}
