// The settings for the mail that the desk sends.
import settings
import smtp
import server/mail

// Links in mail begin with `url`, and never with a request's Host header, which a client controls.
pub data MailSettings { url: Url, sender: smtp.Address }

pub fn read() -> MailSettings {
  url = settings.url("PUBLIC_URL") else fail settings.invalid("PUBLIC_URL", "it isn't set")
  sender = settings.parsed("MAIL_FROM", text => smtp.Address.parse(text), "an email address")
    else fail settings.invalid("MAIL_FROM", "it isn't set")
  MailSettings { url, sender }
}

pub fn relay() -> mail.Relay {
  plain = mail.relay("SMTP")
  if settings.has("SMTP_LOGIN") { plain.with_login_from_env("SMTP_LOGIN") } else { plain }
}

pub fn MailSettings.link(self, path: Str) -> Text { "{Str(@url).trim_suffix("/")}{path}" }
