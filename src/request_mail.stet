// Tells a client by email that the lab is waiting for them. The mail has only a link, since a
// failure can be confidential and a mailbox may be shared.
import smtp
import server/backend { Tx }
import server/jobs
import server/mail
import ./mail_settings
import ./state { database }

// Each job holds a case's id.
data Nudges {}
Nudges is jobs.Queue { name = "nudges" }

pub fn queue(edit tx: Tx, client_id: Str, case_id: Str) {
  Nudges {}.add(edit tx, client_id, case_id)
}

// Runs until the server stops.
pub fn send_queued() { Nudges {}.run_calls(database, :one_peer, job => send(job)) }

fn send(job: jobs.Job<Text>) {
  // With no way to send mail, the request still shows in the app.
  (mailer, site_url) = (mail_settings.mailer(), mail_settings.site_url()) catch _ { return }

  case = database.state().cases.get(job.value) else return
  client = database.members().get(case.owner) else return
  if client.disabled { return }
  address = smtp.Address.parse_international(client.name) else return
  link: Href = "{site_url}/cases/{job.value}"
  message = smtp.Mail {
    sender: smtp.Mailbox { name: "", address: mailer.sender },
    to: [smtp.Mailbox { name: "", address }],
    subject: "The lab needs your decision",
    text: "{link}\n\nThe lab asks whether you'll give up a test. It stays protected unless you do.\n",
  }

  jobs.require_sent(mail.try_send_smtp(mailer.relay, job.idempotency_key, message))
}
