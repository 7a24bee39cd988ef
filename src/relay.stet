// Hands a mail to an SMTP relay.
import error
import net
import settings
import smtp
import tasks
import tls { Tls }
import uuid
import ./login { Login }

// RFC 5321 (4.5.3.2) gives a relay this long for its slowest reply, to the end of the mail.
const reply_timeout = 10m

// How a mail fared. `refused` lists the recipients that the relay refused, each with its reply.
pub type Outcome =
  | accepted
  | partly_accepted(refused: Text)
  | not_sent(reason: Text)
  | unconfirmed(reason: Text, refused: Text?)

pub port Relay {
  send(mail: smtp.Mail) within forever -> ended(Outcome)
}

pub type Security = starttls | tls | plain

pub data SmtpRelay { address: settings.Peer, security: Security, login: Login? = none }

pub SmtpRelay is Relay {
  fn send(self, mail: smtp.Mail) -> Relay.send {
    // The relay is asked for every recipient, and is given the whole of this mail.
    claim before smtp.Client.new(_, _, to, _) { to == mail.to.map(mailbox => mailbox.address) }
    claim before smtp.Client.write_data(_, data, _) {
      any smtp.Mail.write(written, _, _, message) returned _ {
        written == mail and data == message.bytes
      }
    }

    claim before smtp.Client.end_data(_, _) { smtp.Client.write_data returned true }

    // A second try could give the engineers two copies.
    claim smtp.Client.new.calls.size <= 1
    claim never uses smtp.Client.start_next_message

    claim if result is :ended(:accepted) { was_taken_for_everyone() }

    // The password is never written to a connection that isn't encrypted.
    claim before smtp.Client.sign_in(client, _, _, _) { is_guarding_password(client) }

    var session = open(self, mail) catch e { return :ended(:not_sent(e.operator_message())) }
    :ended(session.run(self) catch e { session.outcome_of(e.operator_message(), self) })
  }
}

// Whether the relay's own replies took the mail, and refused no recipient.
pub spec fn was_taken_for_everyone() -> Bool {
  any smtp.Client.read(client, _, _) returned :sent { client.refusals.is_empty() }
}

// The smtp library proves that a consistent client only writes the password if it `can_sign_in`.
spec fn is_guarding_password(client: smtp.Client) -> Bool {
  client.is_consistent() and (not client.can_sign_in() or Tls.connect returned :secured)
}

type Session {
  connection: net.Conn,
  client: smtp.Client,
  recipients: List<smtp.Address>,
  message: Text,
  outgoing: List<u8> = [],
  // From here on, the relay may deliver the mail even if its reply is lost.
  has_ended_message: Bool = false,
}

fn start_tls(connection: net.Conn, host: net.Host) {
  handshake = Tls.connect(connection, host, [], none, none)
  match handshake {
    :secured => {}
    :refused(_) | :timed_out | :canceled | :malformed =>
      fail error.other(tls.describe_connect(handshake))
  }
}

fn open(relay: SmtpRelay, mail: smtp.Mail) -> Session {
  claim if succeeds { result.client.is_consistent() }

  var message = ""
  mail.write(Clock.now(), "{uuid.v4(Random.bytes(16))}", edit message) catch e {
    fail error.other("{e}")
  }

  recipients = mail.to.map(mailbox => mailbox.address)
  options = smtp.Options {
    start_tls: if relay.security is :starttls { :required } else { :never },
    implicit_tls: relay.security is :tls,
    sign_in: if relay.login is none { :never } else { :password },
    size: message.size,
  }

  client = smtp.Client.new("[127.0.0.1]", mail.sender.address, recipients, options)
    else fail error.other("the mail has no recipients")

  connection = net.connect(relay.address.host, relay.address.port)
  if relay.security is :tls { start_tls(connection, relay.address.host) }
  Session { connection, client, recipients, message }
}

fn Session.run(edit self, relay: SmtpRelay) -> Outcome {
  proved require @client.is_consistent()
  claim if succeeds and result is :accepted { was_taken_for_everyone() }

  var step = smtp.Step.need_input
  loop {
    // The password's claim needs this, and takes a minute to find it otherwise.
    invariant @client.is_consistent()
    invariant step is not :sent or was_taken_for_everyone()
    invariant step is :sent | :partly_sent | :failed(_) | :need_input or not @client.is_finished()

    step = match step {
      :need_input => tasks.limit_waits(reply_timeout, () => @exchange())
      :start_tls => {
        start_tls(@connection, relay.address.host)
        @client.confirm_tls(edit @outgoing)
      }
      :sign_in => {
        credentials = relay.login else panic("the client only signs in if there's a login")
        credentials.sign_in(edit @client, edit @outgoing)
      }
      :send_body => {
        if not @client.write_data(@message, edit @outgoing) { panic("the body is due") }

        // The body is sent ahead of its ending, so a mail that's cut off is known not to have gone.
        @flush() catch error.Error { cause: :gone, .. } {
          step = :need_input  // The relay may have said why it hung up.
          continue
        }

        @has_ended_message = true
        @client.end_data(edit @outgoing)
      }
      :sent => {
        @quit()
        return :accepted
      }
      :partly_sent => {
        @quit()
        return :partly_accepted(@describe_refusals(relay))
      }
      :failed(failure) => return @outcome_of_failure(failure, relay)
    }
  }
}

fn Session.flush(edit self) {
  if not @outgoing.is_empty() { @connection.add(replace(edit @outgoing, [])) }
}

// Sends the commands that are waiting, and reads until a line has ended. Several replies may be
// due, and each gets its own time limit.
fn Session.exchange(edit self) -> smtp.Step {
  claim if succeeds and result is :sent { was_taken_for_everyone() }
  claim if succeeds and result is :start_tls | :sign_in | :send_body { not @client.is_finished() }
  claim if (old @client).is_consistent() { @client.is_consistent() }

  @flush()
  loop {
    reply = @connection.next() else fail error.other("the relay closed the connection")
    step = @client.read(reply, edit @outgoing)
    if step is not :need_input or reply.has('\n') { return step }
  }
}

// The relay has the mail by now, so it doesn't matter if the client's QUIT is lost.
fn Session.quit(edit self) {
  @flush() catch _ {}
}

// Returns the enhanced status code (RFC 3463) that a reply's text starts with, such as 5.1.1.
fn status_code(text: Str) -> Text? {
  word = try text.words().first()
  parts = word.split('.').list()
  is_code = parts.size == 3
    and parts[0] is "2" | "4" | "5"
    and parts.all(part => part.size <= 3 and part.parse_digits(10) is not none)
  if is_code { word } else { none }
}

// Returns one of the relay's replies in a form that's safe to print. A relay that knows the
// password could repeat it in any spelling, so with a login only the reply's codes are kept.
fn SmtpRelay.quote(self, code: Int, text: Str) -> Text {
  if @login is none { return "{code} {text}" }
  if status_code(text) is some(status) { "{code} {status}" } else { "{code}" }
}

fn Session.describe_refusals(self, relay: SmtpRelay) -> Text {
  @client.refusals
    .map(refusal => {
      "{@recipients[refusal.index].as_str()} ({relay.quote(refusal.raw_code, refusal.text)})"
    })
    .join(", ")
}

// The mail may have been delivered, but not to anyone whom the relay had refused.
fn Session.unconfirmed(self, reason: Str, relay: SmtpRelay) -> Outcome {
  :unconfirmed(reason, if @client.refusals.is_empty() { none } else { @describe_refusals(relay) })
}

// The outcome when the conversation broke off.
fn Session.outcome_of(self, reason: Str, relay: SmtpRelay) -> Outcome {
  if @has_ended_message { @unconfirmed(reason, relay) } else { :not_sent(reason) }
}

fn Session.outcome_of_failure(self, failure: smtp.Failure, relay: SmtpRelay) -> Outcome {
  reply = relay.quote(@client.code, @client.last_reply_text)
  reason = match failure {
    :refused if @client.stage() is :sign_in => "the relay refused the login with {reply}"
    :refused => "the relay answered {reply}"
    :malformed => "the relay's reply isn't valid SMTP"
    :no_tls => "the relay doesn't offer STARTTLS"
    :no_auth_method => "the relay doesn't offer AUTH PLAIN or AUTH LOGIN"
    :no_eight_bit | :no_utf8 | :wrong_state => "the SMTP client stopped: {failure}"
  }

  if @client.to_error(failure, @has_ended_message).had_no_effect() { return :not_sent(reason) }
  @unconfirmed(reason, relay)
}
