// An SMTP relay for scenes, which answers each recipient and the mail itself as a test tells it to.
import net
import streams
import tasks

pub const relay_address = "127.0.0.1:2525"

// An empty reply isn't sent, and the relay hangs up instead.
pub table Answer | reply: Str {
  accept         | "250 ok"
  forward        | "251 will forward"
  greylist       | "450 try later"
  too_many       | "452 4.5.3 too many recipients"
  refuse         | "550 no"
  no_such_user   | "550 5.1.1 no such user"
  shut_down      | "421 shutting down"
  garble         | "ok"
  hang_up        | ""
}

fn Answer.is_yes(self) -> Bool { self is :accept | :forward }

pub data Script {
  recipients: List<Answer>,
  sender: Answer = :accept,
  message: Answer = :accept,
  offers_pipelining: Bool = false,
  delay: Duration = 0s,  // how long it takes over each reply
}

// What the relay has seen and agreed to so far.
type Conversation {
  script: Script,
  asked: Size = 0,
  accepted: List<Text> = [],
  is_in_message: Bool = false,
  delivered_to: List<Text> = [],
}

// Returns the reply to a line, or none if it's part of the message.
fn Conversation.reply_to(edit self, line: Str) -> Str? {
  if @is_in_message {
    if line != "." { return none }
    @is_in_message = false
    if @script.message.is_yes() { @delivered_to = @accepted }
    return @script.message.reply
  }

  match line.cut(' ').0 {
    "EHLO" => if @script.offers_pipelining { "250-relay\r\n250 PIPELINING" } else { "250 relay" }
    "MAIL" => @script.sender.reply
    "RCPT" if not @script.sender.is_yes() => "503 no sender"
    "RCPT" => {
      answer = @script.recipients[@asked]
      @asked += 1
      if answer.is_yes() {
        @accepted.push(line.trim_prefix("RCPT TO:<").trim_suffix(">"))
      }

      answer.reply
    }
    "DATA" if @accepted.is_empty() => "554 no valid recipients"
    "DATA" => {
      @is_in_message = true
      "354 go ahead"
    }
    else => "221 bye"
  }
}

fn Conversation.hold(edit self, connection: net.Conn) {
  var lines = streams.LineReader.new(1000)
  connection.add("220 ready\r\n")
  while connection.next_line(edit lines) {
    line = lines.line().utf8() else panic("the mailer only sends text")
    reply: Text = @reply_to(line) else continue
    if reply.is_empty() { return }
    _ = tasks.sleep(@script.delay)
    connection.add("{reply}\r\n")
    if reply == Answer.shut_down.reply { return }
  }
}

// Serves one connection, and returns the addresses that it took the mail for.
pub fn serve(script: Script) -> List<Text> {
  listener = net.listen("127.0.0.1", 2525)
  :ok(connection) = tasks.limit_waits(1m, () => listener.next_client()) else return []

  var conversation = Conversation { script }
  conversation.hold(connection) catch _ {}  // The mailer may hang up first.
  conversation.delivered_to
}
