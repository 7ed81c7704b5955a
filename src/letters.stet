// The wording of an owner's notice.
import smtp
import unicode
import ./addressing { is_only_to }
import ./config { Settings }
import ./days { Day }
import ./figures { kwh, percent }
import ./site { Site }

// `counted` is the clear days that the notice is about. Each is either good or short, and the
// shortfall is that of the short ones.
pub fn notice(
  settings: Settings,
  array: Site,
  counted: [Day],
  skips_paused_days: Bool,
) -> smtp.Mail {
  claim is_only_to(result, array.email)

  short = counted.filter(day => not day.is_good(settings.policy))
  expected = short.sum(day => Int(day.expected_wh))
  shortfall = expected - short.sum(day => Int(day.produced_wh))

  var rows: List<List<Text>> = [["Clear day", "Produced", "Expected"]]
  for day in counted {
    remark = if day.is_good(settings.policy) { "normal" } else { "short" }
    rows.push(["{day.date}", kwh(day.produced_wh), kwh(day.expected_wh), remark])
  }

  var left_out = "Cloudy days aren't counted, and we allow for the usual shade on your roof."

  // A pause's reason is the installer's own note, and isn't for the owner to read.
  if skips_paused_days {
    left_out.add("\nWe also left out days with a cause that we already knew of.")
  }

  text = """
    Dear {array.owner},

    Your solar system produced less than it should have on {short.size} of the last
    {counted.size.with_noun("clear day", "clear days")}. Altogether it fell short by {kwh(shortfall)},
    which is {percent(shortfall, expected)} of the {kwh(expected)} that we expected on those days.

    {unicode.format_table(rows, [:left, :right, :right]).trim_end()}

    {left_out}

    Please call us on {settings.phone}, so that we can find the cause.

    {settings.company}

    """
  subject = "Your solar system is producing less than expected"
  addressing.from_installer(settings, array.owner, array.email, subject, text)
}
