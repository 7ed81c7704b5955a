// The wording of an owner's notice.
import smtp
import unicode
import ./config { Settings }
import ./days { Day }
import ./site { Email, Site }

pub fn mailbox(name: Str, email: Email) -> smtp.Mailbox {
  smtp.Mailbox { name, address: smtp.Address.parse(email) else panic("an Email is an address") }
}

pub spec fn is_only_to(letter: smtp.Mail, email: Email) -> Bool {
  letter.to.size == 1
    and letter.to[0].address.as_str() == email
    and letter.cc.is_empty()
    and letter.bcc.is_empty()
}

// Returns a mail from the installer. Its header keeps out-of-office replies from coming back.
pub fn mail(settings: Settings, to: smtp.Mailbox, subject: Str, text: Str) -> smtp.Mail {
  smtp.Mail {
    sender: mailbox(settings.company, settings.email),
    to: [to],
    subject,
    text,
    headers: [smtp.Header { name: "Auto-Submitted", value: "auto-generated" }],
  }
}

pub fn kwh(watt_hours: Int) -> Text { "{(F64(watt_hours) / 1000.0).to_fixed(1)} kWh" }

// Returns `part` as a share of `whole`, to the nearest percent.
pub fn percent(part: Int, whole: Int) -> Text { "{(F64(part) * 100.0 / F64(whole)).to_fixed(0)}%" }

// `counted` is the clear days that the notice is about. The shortfall is that of the short ones.
// No clear day is paused, so pauses make no difference to their verdicts.
pub fn notice(
  settings: Settings,
  array: Site,
  counted: [Day],
  skips_paused_days: Bool,
) -> smtp.Mail {
  claim is_only_to(result, array.email)

  short = counted.filter(day => day.verdict(settings.policy, []) is :short)
  expected = short.sum(day => Int(day.expected_wh))
  shortfall = expected - short.sum(day => Int(day.produced_wh))

  var rows: List<List<Text>> = [["Clear day", "Produced", "Expected"]]
  for day in counted {
    remark = if day.verdict(settings.policy, []) is :short { "short" } else { "normal" }
    rows.push(["{day.date}", kwh(day.produced_wh), kwh(day.expected_wh), remark])
  }

  var left_out = "Cloudy days aren't counted, and we allow for the usual shade on your roof."

  // A pause's reason is the installer's own note, and isn't for the owner to read.
  if skips_paused_days {
    left_out.add("\nWe also left out days with a cause that we already knew of.")
  }

  text = """
    Dear {array.owner},

    Your solar system produced less than it should have on {short.size} of the last
    {counted.size.with_noun("clear day", "clear days")}. Altogether it fell short by {kwh(shortfall)},
    which is {percent(shortfall, expected)} of the {kwh(expected)} that we expected on those days.

    {unicode.format_table(rows, [:left, :right, :right]).trim_end()}

    {left_out}

    Please call us on {settings.phone}, so that we can find the cause.

    {settings.company}

    """
  subject = "Your solar system is producing less than expected"
  mail(settings, mailbox(array.owner, array.email), subject, text)
}
