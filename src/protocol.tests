import ./answer { figures }
import ./samples { sample_tables }
import ./tables { NoTable }

const valid_question = `{"id":7,"ask":"gross_bonus","date":"2027-09-30","frequency":"weekly","period":40,"first_period":2,"pay":100000,"take_home":250000,"year_to_date":{"pay":3800000,"pay_tax":500000,"bonus":10000}}`

test "a damaged question gets a short enough reply in JSON, or none" (
  changes: [(u8, u8)],
  padding: u8,
) {
  var datagram = copy valid_question.bytes
  for (at, byte) in changes.first_items(3) { datagram[Int(at) % datagram.size] = byte }
  datagram.grow_by(4 * Int(padding), ' ')

  reply = reply_to(sample_tables(), datagram) else return
  expect reply.size <= 3 * datagram.size
  expect json.parse(reply).at("status").has_value()
  expect reply_to(sample_tables(), reply) is none
}

test "every well-formed question is answered or refused" (question: Question, day_of_year: u8) {
  text = json.encode(question)
  date = json.parse(text).at("date").text()
  in_2027 = samples.day("2027-04-01").plus_days(day_of_year) else never
  year = json.parse(text).at("year_to_date").at("year").opt_int() else 2027
  moved = text.replace(date, "{in_2027}").replace("\"year\":{year}", `"year":2027`)
  for datagram in [text, moved] {
    expect reply_to(sample_tables(), datagram.pad_end(1200)) is some(reply)
      and json.parse(reply).at("status").text() != "too_short"
  }
}

test "no kind of reply is answered, even if it's padded" (id: Int, message: Text) {
  found = figures(sample_tables(), json.decode_strict<Question>(valid_question))
  answer = each(
    Answer.ok(found),
    Answer.bad_request(Explanation { message: message + `","ask":"` }),
    Answer.no_table(NoTable { date: samples.day("2028-01-01") }),
    Answer.out_of_reach,
    Answer.too_short(Padding { pad_to: 1200 }),
  )
  expect reply_to(sample_tables(), encode(id, answer).pad_end(1200)) is none
}
