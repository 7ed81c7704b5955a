// Sends mail to the installer's SMTP relay, in two steps. `offer` gives the relay all but the line
// that ends the message, so nothing can have been sent yet. `commit` gives it that line.
import codec
import error
import net
import printf
import settings
import smtp
import tasks
import tls { Tls }
import uuid

const offer_time_limit = 2m
const final_reply_time_limit = 10m  // RFC 5321, 4.5.3.2.6

pub type Security = starttls | tls | plain

pub data Login { user: Text, password: settings.Secret }
pub data Relay { address: settings.Peer, security: Security, login: Login? }

const max_reason_bytes = 500

// Why a mail failed. It may quote the relay, and it goes into the log and the summary.
pub type Reason = Text
  where it.size <= max_reason_bytes and not it.chars.any(c => c.is_unsafe_to_print())

fn one_line(text: Str) -> Reason {
  line = printf.replace_control_chars(text.words().list().join(" "))
  if line.size <= max_reason_bytes { line } else { "{line.first_bytes(max_reason_bytes - 3)}..." }
}

// A mail that certainly wasn't sent.
pub data NotSent { obstacle: Obstacle, reason: Reason }

pub type Obstacle =
  | relay_unusable  // Other mail would do no better for now.
  | deferred        // The relay may take this mail later.
  | refused

pub type Outcome = sent | not_sent(NotSent) | unknown(reason: Reason)

// A mail that the relay discards if this is dropped.
pub type Offer { connection: net.Conn, client: smtp.Client }

pub fn Relay.offer(self, mail: smtp.Mail) -> Offer fails NotSent {
  claim never uses smtp.Client.end_data

  // The relay is told to deliver it to those that it's addressed to, and to nobody else.
  claim before smtp.Client.new(_, _, recipients, _) {
    recipients == mail.to.map(mailbox => mailbox.address)
  }

  var message = ""
  mail.write(Clock.now(), "{uuid.v4(Random.bytes(16))}", edit message) catch e {
    fail NotSent { obstacle: :refused, reason: one_line("{e}") }
  }

  var client = @new_client(mail, message.size)
    else fail NotSent { obstacle: :relay_unusable, reason: "the sender's domain isn't a host name" }
  connection = tasks.limit_waits(
    offer_time_limit,
    () => @converse(edit client, message),
  ) catch error.Error(e) {
    fail NotSent { obstacle: obstacle(client, false), reason: one_line("{e}") }
  }

  Offer { connection, client }
}

fn Relay.converse(self, edit client: smtp.Client, message: Str) -> net.Conn {
  var out = List<u8>()
  connection = net.connect(@address.host, @address.port)
  if @security is :tls { @secure(connection) }
  var step = smtp.Step.need_input
  loop {
    step = match step {
      :need_input => exchange(connection, edit client, edit out)
      :start_tls => {
        @secure(connection)
        client.confirm_tls(edit out)
      }
      :sign_in => {
        login = @login else panic("the client only signs in if there's a login")
        client.sign_in(login.user, login.password.expose().bytes, edit out)
      }
      :send_body => break
      :failed(failure) => {
        if client.stage() is :sign_in and @login is some(login) {
          login.hide_password(edit client.last_reply_text)
        }

        fail not_sent(client, failure)
      }
      :sent | :partly_sent => panic("a mail can't be sent before its body")
    }
  }

  if not client.write_data(message, edit out) { panic("the client asked for the body") }
  connection.add(out)
  connection
}

// A relay that refuses a login may quote it, as it is or as AUTH PLAIN or AUTH LOGIN sent it.
fn Login.hide_password(self, edit reply: Text) {
  password = "{@password.expose()}"
  if password.is_empty() { return }
  for form in [codec.base64("\0{@user}\0{password}"), codec.base64(password), password] {
    reply = reply.replace(form, "***")
  }
}

fn Relay.new_client(self, mail: smtp.Mail, size: Int) -> smtp.Client? {
  options = smtp.Options {
    start_tls: if @security is :starttls { :required } else { :never },
    implicit_tls: @security is :tls,
    sign_in: if @login is none { :never } else { :password },
    size,
    disable_pipelining: true,  // So the sender is accepted before an address can cause trouble.
  }

  sender = mail.sender.address
  (_, domain) = sender.as_str().cut_last('@')
  recipients = mail.to.map(mailbox => mailbox.address)
  smtp.Client.new(domain else panic("an address has a domain"), sender, recipients, options)
}

fn Relay.secure(self, connection: net.Conn) {
  outcome = Tls.connect(connection, @address.host, [], none, none)
  if outcome is not :secured {
    fail error.other("TLS failed: {tls.describe_connect(outcome)}")
  }
}

// Sends what's waiting in `out`, and gives the client the relay's next bytes.
fn exchange(connection: net.Conn, edit client: smtp.Client, edit out: List<u8>) -> smtp.Step {
  if not out.is_empty() { connection.add(out) }
  out.clear()
  reply = connection.next() else fail error.other("the relay closed the connection")
  client.read(reply, edit out)
}

// Until the relay has accepted the sender, every mail is alike to it. Any later trouble, even a
// hang-up, may be this mail's alone.
fn obstacle(client: smtp.Client, is_refusal: Bool) -> Obstacle {
  if not client.is_sender_accepted() { return :relay_unusable }
  if is_refusal and client.code >= 500 { :refused } else { :deferred }
}

fn not_sent(client: smtp.Client, failure: smtp.Failure) -> NotSent {
  NotSent { obstacle: obstacle(client, failure is :refused), reason: explain(client, failure) }
}

// The client's own error only says whether the mail was sent.
fn explain(client: smtp.Client, failure: smtp.Failure) -> Reason {
  one_line(match failure {
    :refused => "the relay replied {client.code} {client.last_reply_text}"
    :malformed => "the relay's reply wasn't understood: {client.last_reply_text}"
    :no_tls => "the relay doesn't offer STARTTLS"
    :no_auth_method => "the relay doesn't offer AUTH PLAIN or AUTH LOGIN to sign in with"
    :no_eight_bit => "the relay doesn't offer 8BITMIME"
    :no_utf8 => "the relay doesn't offer SMTPUTF8"
    :wrong_state => "the conversation with the relay got out of step"
  })
}

// Ends the message. A stop signal doesn't interrupt this, since the outcome would then be unknown.
pub fn Offer.commit(take self) -> Outcome {
  connection = take @connection
  var client = take @client
  tasks.uncanceled(final_reply_time_limit, () => finish(connection, edit client)) catch e {
    :unknown(one_line("{e}"))
  }
}

fn finish(connection: net.Conn, edit client: smtp.Client) -> Outcome {
  var out = List<u8>()
  var step = client.end_data(edit out)
  while step is :need_input { step = exchange(connection, edit client, edit out) }

  // This is the client's QUIT, and the outcome is settled whether or not it gets through.
  if not out.is_empty() {
    connection.add(out) catch _ {}
  }

  :failed(failure) = step else return :sent
  if client.to_error(failure, true).had_no_effect() { return :not_sent(not_sent(client, failure)) }
  :unknown(explain(client, failure))
}

// Sends a mail that needs nothing done between the two steps.
pub fn Relay.send(self, mail: smtp.Mail) -> Outcome {
  offer = @offer(mail) catch e { return :not_sent(e) }
  offer.commit()
}
