// What the owners' reminders and the coordinators' mail about cover have in common.
import error
import smtp
import time
import zone
import server/jobs
import server/mail
import server/members
import ./mail_settings { Mailer }

// Mail waits for this hour, in the telethon's zone.
pub const first_hour = 7

pub fn job_options() -> jobs.Options {
  jobs.Options {
    max_concurrent_per_owner: 1,  // or two jobs could find the same news
    keep_given_up_for: 24h,       // since each look adds another for an address that's refused
  }
}

pub fn send(mailer: Mailer, member: members.Member, subject: Str, text: Str) {
  address = smtp.Address.parse_international(member.name)
    else fail jobs.give_up(error.other("that address can't be mailed"))
  message = smtp.Mail {
    sender: smtp.Mailbox { name: "Changeover", address: mailer.sender },
    to: [smtp.Mailbox { name: "", address }],
    subject,
    text,
  }

  with mail.Transport = mailer.relay { jobs.require_sent(mail.try_send("", message)) }
}

pub fn day_text(day: time.Date) -> Text { zone.format("%a, %b %-d", day.start_of_day()) }
