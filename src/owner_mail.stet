// The mail that tells an owner that there's something for them to read. It has only a link, so
// nothing about the specimen leaves the server.
import error
import json { Json }
import smtp
import server/backend { Tx }
import server/jobs
import server/mail
import ./access { Visible }
import ./mail_settings { Mailer }
import ./records { Event }
import ./state { database }

data Notice { owner_id: Text, specimen_id: Text, subject: Text }

Notice is Json { is_saved = true }

data Notices {}

Notices is jobs.Queue {
  name = "owner_mail"
  Value = Notice
}

table subject_for(event: Event) -> Str? {
  :asked(_) or :asked_together(_) => "May we mark your specimen?"
  :message(_)                     => "A curator has written about your specimen"
  :reported(_)                    => "Your specimen's report is ready"
  else                            => none
}

pub fn queue_if_wanted(edit tx: Tx, specimen: Visible, event: Event) {
  if specimen.is_mine { return }
  subject = subject_for(event) else return
  notice = Notice { owner_id: specimen.owner_id, specimen_id: specimen.id, subject }
  Notices {}.add(edit tx, specimen.owner_id, notice)
}

// Runs until the server stops. account_mail.stet logs what's wrong with the settings.
pub fn send_queued() {
  (mailer, site_url) = (mail_settings.mailer(), mail_settings.site_url()) catch _ { return }
  Notices {}.run_calls(database, :one_peer, job => send(mailer, site_url, job.value))
}

fn send(mailer: Mailer, site_url: Href, notice: Notice) {
  owner = database.members().get(notice.owner_id) else return
  if owner.disabled { return }
  address =
    smtp.Address.parse_international(owner.name) else fail jobs.give_up(error.other("bad address"))
  link: Href = "{site_url}/specimens/{notice.specimen_id}"
  message = smtp.Mail {
    sender: smtp.Mailbox { name: "", address: mailer.sender },
    to: [smtp.Mailbox { name: "", address }],
    subject: notice.subject,
    text: "{notice.subject}\n\nSign in to read more:\n{link}\n",
  }

  with mail.Transport = mailer.relay { jobs.require_sent(mail.try_send("", message)) }
}
