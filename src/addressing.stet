// Who a mail is from and who it's to, whether it's a notice or the summary.
import smtp
import ./config { Settings }
import ./site { Email }

pub spec fn is_only_to(letter: smtp.Mail, email: Email) -> Bool {
  letter.to.size == 1
    and letter.to[0].address.as_str() == email
    and letter.cc.is_empty()
    and letter.bcc.is_empty()
}

// Returns a mail to one person. Its header keeps out-of-office replies from coming back.
pub fn from_installer(
  settings: Settings,
  to_name: Str,
  to_email: Email,
  subject: Str,
  text: Str,
) -> smtp.Mail {
  smtp.Mail {
    sender: mailbox(settings.company, settings.email),
    to: [mailbox(to_name, to_email)],
    subject,
    text,
    headers: [smtp.Header { name: "Auto-Submitted", value: "auto-generated" }],
  }
}

fn mailbox(name: Str, email: Email) -> smtp.Mailbox {
  smtp.Mailbox { name, address: smtp.Address.parse(email) else panic("an Email is an address") }
}
