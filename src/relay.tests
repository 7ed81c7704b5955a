// These tests script the relay's replies.
import fake_net
import settings
import smtp
import test_peers { Step, with_peers }
import tls { Tls }

with fake_net, Tls = tls.Off {}

fn mailbox(address: Str) -> smtp.Mailbox {
  smtp.Mailbox { name: "", address: smtp.Address.parse(address) else panic("that's an address") }
}

fn attempt(security: Security, commits: Bool) -> Outcome? {
  address = settings.parse_peer("relay:25") else panic("that's a host and a port")
  mail = smtp.Mail {
    sender: mailbox("office@peak.example"),
    to: [mailbox("ann@example.com")],
    subject: "Hello",
    text: "A line\n.\nand a dot",
  }

  offer = Relay { address, security, login: none }.offer(mail) catch e { return :not_sent(e) }
  if commits { offer.commit() } else { none }
}

// Runs against a relay that agrees to everything, except that it answers `command` with `reply`.
// Returns the outcome, and how many messages the relay got the end of.
fn run_against(command: Str, reply: Str, security: Security, commits: Bool) -> (Outcome?, Int) {
  var is_in_body = false, messages = 0
  run = with_peers(
    1h,
    [test_peers.Server { port: 25 }],
    [],
    (event, edit received) => {
      var steps = List<Step>()
      greeting = if command == "greeting" { reply } else { "220 hello" }
      if event.kind is :opened { steps.push(test_peers.send(1, "{greeting}\r\n")) }
      while test_peers.read_line(edit received) is some(line) {
        if is_in_body and line != ".\r" { continue }
        if is_in_body { messages += 1 }
        is_in_body = line == "DATA\r"
        agreed = if line.starts_with("EHLO") { "250-hello\r\n250 PIPELINING" } else { "250 ok" }
        usual = if is_in_body { "354 go on" } else { agreed }
        is_chosen = line.starts_with(command) or (command == "EHLO" and line.starts_with("HELO"))
        answer = if is_chosen { reply } else { usual }
        if answer == "hang up" { return [Step { action: :close }] }
        if answer != "silence" { steps.push(test_peers.send(1, "{answer}\r\n")) }
      }

      steps
    },
    () => attempt(security, commits),
  )
  (run.result else panic("every wait has a limit"), messages)
}

fn converse_with(
  command: Str,
  reply: Str,
  security: Security = :plain,
  commits: Bool = true,
) -> (Text, Int) {
  (outcome, messages) = run_against(command, reply, security, commits)
  name: Text = match outcome {
    none => "dropped"
    some(:sent) => "sent"
    some(:not_sent(e)) => "{e.obstacle}"
    some(:unknown(_)) => "unknown"
  }

  (name, messages)
}

// Returns why the mail failed, which has to be one short line that's safe to print.
fn reason_for(command: Str, reply: Str, security: Security = :plain) -> Text {
  reason = match run_against(command, reply, security, true).0 {
    some(:not_sent(e)) => e.reason
    some(:unknown(reason)) => reason
    else => panic("the mail was meant to fail")
  }

  expect reason.size <= 500 and not reason.chars.any(c => c.is_unsafe_to_print())
  reason
}

test "a mail is sent by its commit, and not before" {
  expect converse_with(".", "250 queued") == ("sent", 1)
  expect converse_with(".", "250 queued", commits: false) == ("dropped", 0)
}

test "a refusal says whether the mail or the relay is at fault" {
  expect converse_with("RCPT", "550 no such user") == ("refused", 0)
  expect converse_with("RCPT", "451 greylisted") == ("deferred", 0)
  expect converse_with("MAIL", "421 shutting down") == ("relay_unusable", 0)
  expect converse_with("MAIL", "530 sign in first") == ("relay_unusable", 0)
  expect converse_with(".", "554 spam") == ("refused", 1)
  expect converse_with(".", "452 no room") == ("deferred", 1)
}

test "a broken conversation leaves the outcome unknown only after the commit" {
  trouble = each("hang up", "silence", "gibberish")
  expect converse_with(each("EHLO", "MAIL"), trouble) == ("relay_unusable", 0)
  expect converse_with(".", each(trouble, "299 what")) == ("unknown", 1)
}

test "trouble that one mail may have caused doesn't stop the others" {
  trouble = each("hang up", "silence", "gibberish", "421 go away", "451 later")
  expect converse_with(each("RCPT", "DATA"), trouble) == ("deferred", 0)
  expect converse_with(".", "421 go away") == ("deferred", 1)
}

test "nothing is sent in the clear to a relay that doesn't offer STARTTLS" {
  expect converse_with(".", "250 queued", :starttls) == ("relay_unusable", 0)
}

const commands: List<Text> = ["greeting", "EHLO", "MAIL", "RCPT", "DATA", "."]

type RefusalCode = Int where 400 <= it <= 559

test "any refusal, at any step, has its code and its words in the reason" (
  step: u8,
  code: RefusalCode,
  noise: Text,
  more_lines: u8,
) {
  more = "{code}-{noise.replace("\r", "").replace("\n", "").first_bytes(200)}\r\n"
  reply = "{code}-not for\r\n{code}-you\r\n{more.repeat(Int(more_lines) % 20)}{code} bye"
  expect reason_for(commands[Int(step) % commands.size], reply).contains("{code} not for you")
}

test "a long or unsafe reply is cut down to one line" {
  filler = each("x", "é", "\u{1b}", "\u{202e}", "\u{2028}", "\t")
  reply = "550-no {filler.repeat(100)}\r\n".repeat(20) + "550 bye"
  expect reason_for(each(commands), reply).contains("550 no")
}

test "each other way that a conversation fails has a reason of its own" {
  command = each(commands[1..])
  (reply, cause) = each(
    ("hang up", "closed the connection"),
    ("silence", "time"),
    ("gibberish\u{1b}", "gibberish"),
    ("554", "554"),
  )
  expect reason_for(command, reply).contains(cause)
  expect reason_for(".", "299 what").contains("299 what")
  expect reason_for(".", "250 queued", :starttls).contains("doesn't offer STARTTLS")
}
