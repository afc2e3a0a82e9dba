// A question is one datagram of JSON, and so is its reply.
import format { Flat }
import json { Json }
import ./answer { Answer, Explanation, Padding, answer_to }
import ./question { Question }
import ./tables { Tables }

// A sender's address can be forged, so a reply is at most this many times the size of its question.
// That's the limit that QUIC sets, and as there, a caller pads what it sends to get more.
const max_growth = 3

data Reply is Json { id: Int, answer: Flat<Answer> }

// Only a question gets a reply. No reply has an "ask", so a forged sender can't start two servers
// refusing each other's refusals forever.
pub fn reply_to(tables: Tables, datagram: [u8]) -> Text? uses nothing {
  // Rule 6 of NOTES.md. Rule 5 follows from `uses nothing`.
  claim if result is some(reply) { reply.size <= 3 * datagram.size }

  // A question that's read, and is padded enough, is sent its own answer.
  claim if json.parse(datagram) returns parsed
      and json.decode_strict<Question>(datagram) returns question {
    if parsed.at("id").as_int() is some(asker) and parsed.at("ask").has_value() {
      if encode(asker, answer_to(tables, question)) returns whole
          and whole.size <= 3 * datagram.size {
        result == whole
      }
    }
  }

  message = json.parse(datagram) catch _ { return none }
  id = try message.at("id").as_int()
  if not message.at("ask").has_value() { return none }

  full = encode(id, answer_or_refuse(tables, datagram))
  pad_to = full.size.ceil_div(max_growth)
  if datagram.size >= pad_to { return full }

  brief = encode(id, :too_short(Padding { pad_to }))
  if brief.size <= max_growth * datagram.size { brief } else { none }
}

fn encode(id: Int, take answer: Answer) -> Text { json.encode(Reply { id, answer: Flat(answer) }) }

fn answer_or_refuse(tables: Tables, datagram: [u8]) -> Answer {
  question = json.decode_strict<Question>(datagram) catch mistake {
    return :bad_request(Explanation { message: mistake.public_message() })
  }

  answer_to(tables, question)
}
